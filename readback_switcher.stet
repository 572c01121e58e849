// A Switcher that asks the matrix which relays are closed, before and after it moves them.
//
// It's a type of its own because a script has to provide every port that its calls could reach, and
// grant every kind of wait. If Switcher could ask, no script that doesn't would compile.

part of relays

// The matrix's answer, once its relays had settled, wasn't what its commands should have left.
pub data WrongRelays { wrongly_closed: List<Relay>, wrongly_open: List<Relay> }

WrongRelays is Shown {
  fn text(self) -> Text {
    closed =
      @wrongly_closed.map(relay => "row {relay.row}, column {relay.column} is wrongly closed")
    open = @wrongly_open.map(relay => "row {relay.row}, column {relay.column} is wrongly open")
    (closed + open).join("; ")
  }
}

// Drives one matrix. Use it with the same providers of `Device` and `Readback` while it lives.
pub unique type ReadbackSwitcher {
  switcher: Switcher,  // What it takes to be connected is replaced by each answer.
  pub readonly answer_time: Duration,

  // This is false after a restart or a failure, when a relay may be moving or an answer on its way.
  is_at_rest: Bool = false,

  // What the next answer should list. A relay that's missing from it may have opened just then, so
  // it's taken to be releasing until the next wait to settle, even if that's in a later call.
  should_be_closed: List<Relay> = [],
  may_be_releasing: Bool = false,
}

// Reads the counts and takes the lock, as `Switcher.open` does. It doesn't touch the device.
pub fn ReadbackSwitcher.open(
  take layout: ReadbackLayout,
  take wear_folder: grants.Writable,
) -> ReadbackSwitcher fails InUse | DamagedWearFile | io.Error uses files {
  switcher = Switcher.open(layout.layout, wear_folder)
  ReadbackSwitcher { switcher, answer_time: layout.answer_time }
}

pub fn ReadbackSwitcher.layout(self) -> read Layout { @switcher.layout }

// Asks the matrix, and lists every closed relay by column. It moves nothing.
pub fn ReadbackSwitcher.take_reading(edit self) -> List<Relay>
    fails DeviceError | Interrupted | io.Error uses Readback, Timer, files, tasks {
  closed = @ask()
  @start_from(closed)
  in_order(closed)
}

// Goes by the latest reading or switch, and asks nothing. It returns none before the first, after a
// failure, and if the matrix had two rows on a column or a relay outside the layout.
pub fn ReadbackSwitcher.connections(self) -> List<Connection>? { @switcher.connections() }

// Returns the writes that `switch_to` would make if nothing has moved since the latest answer.
pub fn ReadbackSwitcher.plan(self, wanted: [Connection]) -> List<Step> fails Refusal {
  @switcher.plan(wanted)
}

// Makes these connections and no others, and returns once the matrix has said that they're there. A
// Refusal asks nothing. After any other failure, the connections are unknown. If there's no answer,
// a request for no connections still opens every relay before it fails.
pub fn ReadbackSwitcher.switch_to(edit self, wanted: [Connection])
    fails Refusal | WrongRelays | DeviceError | Interrupted | io.Error
    uses Device, Readback, Timer, files, tasks {
  target = layout.route(@switcher.layout, wanted)
  closed = @ask_or_open_all(wants_nothing: wanted.is_empty())
  @start_from(closed)
  @break_paths(target)
  @move_and_check(target, wants_nothing: wanted.is_empty())
}

pub fn ReadbackSwitcher.wear(self) -> List<Wear> { @switcher.wear() }

pub fn ReadbackSwitcher.wear_of(self, connection: Connection) -> Wear fails Refusal {
  @switcher.wear_of(connection)
}

pub fn ReadbackSwitcher.near_rated_life(self, percent: Percent = 90) -> List<Wear> {
  @switcher.near_rated_life(percent)
}

pub fn ReadbackSwitcher.record_replacement(edit self, connection: Connection)
    fails Refusal | io.Error uses files {
  @switcher.record_replacement(connection)
}

// Takes in a call's first answer.
fn ReadbackSwitcher.start_from(edit self, closed: [Relay]) {
  if not Set.of(closed).has_all(Set.of(@should_be_closed)) { @may_be_releasing = true }
  @should_be_closed = closed
  @switcher.go_by(layout.routing_of(@switcher.layout, closed))
}

// Opens the relays that aren't wanted, or all of them if the connections aren't known.
fn ReadbackSwitcher.break_paths(edit self, wanted: Routing) {
  kept = (@switcher.current else Routing()).shared_with(wanted)
  @move_and_check(kept, wants_nothing: wanted.is_empty())
}

// Moves the relays from where the last answer had them. If any had to move, it asks again.
fn ReadbackSwitcher.move_and_check(edit self, target: Routing, wants_nothing: Bool) {
  is_there = plan.plan(@switcher.current, target).is_empty()
  closing = target.without(@switcher.current else Routing())
  @should_be_closed = target.relays()
  {
    if @may_be_releasing and not closing.is_empty() { @switcher.settle() }
    @switcher.move_to(target, has_just_answered: true)
    if not is_there {
      @may_be_releasing = false
      @check(target, closing, wants_nothing)
    }
  } catch e {
    @forget()
    fail e
  }
}

fn ReadbackSwitcher.check(edit self, expected: Routing, just_closed: [Relay], wants_nothing: Bool) {
  @should_be_closed = @ask_or_open_all(wants_nothing)
  closed = Set.of(@should_be_closed)

  // Each close was counted as it was sent, in case this answer never came. The wrong relays matter
  // more than a save that fails, which the next write makes up for.
  for relay in just_closed {
    if not closed.has(relay) {
      as_cleanup(() => @switcher.wear_file.retract_closure(relay)) catch _ {}
    }
  }

  wrongly_closed = closed.keys().filter(relay => not expected.has(relay))
  wrongly_open = expected.relays().filter(relay => not closed.has(relay))
  if wrongly_closed.is_empty() and wrongly_open.is_empty() { return }

  fail WrongRelays {
    wrongly_closed: in_order(wrongly_closed),
    wrongly_open: in_order(wrongly_open),
  }
}

// A script that wants no connections gets its relays opened even if there's no answer.
fn ReadbackSwitcher.ask_or_open_all(edit self, wants_nothing: Bool) -> List<Relay> {
  @ask() catch e {
    if wants_nothing {
      @switcher.move_to(Routing())
      @forget()
    }

    fail e
  }
}

fn ReadbackSwitcher.ask(edit self) -> List<Relay> {
  {
    if not @is_at_rest { @come_to_rest() }
    @is_at_rest = true
    @get_answer()
  } catch e {
    @forget()
    fail e
  }
}

fn ReadbackSwitcher.forget(edit self) {
  @switcher.current = none
  @is_at_rest = false
}

// Waits out what a killed script or a failed call may have left: a command on the link, or a
// question whose answer is still to come.
fn ReadbackSwitcher.come_to_rest(self) {
  @switcher.check_for_another_script()
  Readback.end_line()
  wait(max(@switcher.layout.command_time + @switcher.layout.settle_time, @answer_time))
}

fn ReadbackSwitcher.get_answer(self) -> List<Relay> {
  // Another script may have taken over during any wait, and the answers would then be its own.
  @switcher.check_for_another_script()
  match tasks.limit_waits(@answer_time + listen_time, () => Readback.discard_input()) {
    :done => {}
    :failed(error) => fail error
    :timed_out | :canceled | :malformed => give_up("it kept on talking")
  }

  closed = match ask_within(@answer_time) {
    :closed(relays) => relays
    :failed(error) => fail error
    :timed_out | :canceled | :malformed => give_up("none came within {@answer_time}")
  }

  @switcher.check_for_another_script()
  closed
}

fn ask_within(time: Duration) -> Readback.ask {
  // The limit is just past the time, so that an answer may take all of it.
  tasks.limit_waits(time + 1us, () => {
    answer = Readback.ask()

    // A provider that blocks can't be stopped, but its answer is still late.
    if tasks.is_canceled() { :timed_out } else { answer }
  })
}

// A wait was cut short, either by the script's own deadline or by the answer time.
fn give_up(reason: Str) -> never {
  if tasks.is_canceled() { fail Interrupted {} }

  fail no_answer(reason)
}

// Takes the matrix's word for what's connected.
fn Switcher.go_by(edit self, take found: Routing?) { @current = found }

fn in_order(relays: [Relay]) -> List<Relay> {
  Set.of(relays).keys().sorted_by(relay => (relay.column, relay.row))
}
