// A Switcher that asks the matrix which relays are closed, before and after it moves them.
//
// It's a type of its own because a script has to provide every port that its calls could reach, and
// grant every kind of wait. If Switcher could ask, no script that doesn't would compile.

part of relays

// The matrix's answer, once its relays had settled, wasn't what its commands should have left.
pub data WrongRelays { wrongly_closed: List<Relay>, wrongly_open: List<Relay> }

WrongRelays is Shown {
  fn text(self) -> Text {
    closed =
      @wrongly_closed.map(relay => "row {relay.row}, column {relay.column} is wrongly closed")
    open = @wrongly_open.map(relay => "row {relay.row}, column {relay.column} is wrongly open")
    (closed + open).join("; ")
  }
}

// Every question goes through `ask`, so none skips the steps that keep old answers out.
claim never uses Readback except [ReadbackSwitcher.ask]
claim never uses WearFile.retract_closure except [ReadbackSwitcher.check]

// Drives one matrix. Use it with the same providers of `Device` and `Readback` while it lives.
pub unique type ReadbackSwitcher {
  switcher: Switcher,  // What it takes to be connected is replaced by each answer.
  pub readonly answer_time: Duration,

  // This is false after a restart or a failure, when a relay may be moving or an answer on its way.
  is_at_rest: Bool = false,
  has_last_question_failed: Bool = false,

  // What the next answer should list. A relay that's missing from it may have opened just then, so
  // it's taken to be releasing until the next wait to settle, even if that's in a later call.
  should_be_closed: List<Relay> = [],
  releasing: Set<Relay> = Set(),
}
  claim every method { identical(@switcher.layout, old @switcher.layout) }
  claim every pub method except [record_replacement] {
    counts_each_real_close(old @switcher.wear_file, @switcher.wear_file)
  }

  // Once the lock has been found lost, that's never forgotten, and no relay closes.
  claim every method {
    (old @switcher.folder).has_kept_lock() or not @switcher.folder.has_kept_lock()
  }

  claim every method {
    before Device.send(command) {
      command is not :close(_) or (old @switcher.folder).has_kept_lock()
    }
  }

  // Each move starts from the last answer.
  claim every pub method {
    before ReadbackSwitcher.move_and_check(_, move) { has_listed_just(move.from) }
  }

  // An old answer has had time to come, and relays to settle, before the input is thrown away.
  claim every pub method {
    before Readback.discard_input() { old @is_at_rest or has_waited((old self).rest_time()) }
  }

// Reads the counts and takes the lock, as `Switcher.open` does. It doesn't touch the device.
pub fn ReadbackSwitcher.open(
  take layout: ReadbackLayout,
  take wear_folder: grants.Writable,
) -> ReadbackSwitcher fails InUse | DamagedWearFile | io.Error uses files {
  claim if succeeds { result.has_forgotten() }

  switcher = Switcher.open(layout.layout, wear_folder)
  ReadbackSwitcher { switcher, answer_time: layout.answer_time }
}

pub fn ReadbackSwitcher.layout(self) -> read Layout { @switcher.layout }

// Asks the matrix, and lists every closed relay by column. It moves nothing.
pub fn ReadbackSwitcher.take_reading(edit self) -> List<Relay>
    fails DeviceError | Interrupted | io.Error uses Readback, Timer, files, tasks {
  claim if succeeds {
    last Readback.ask returned :closed(relays)
      and (every relay: Relay { result.has(relay) == relays.has(relay) })
      and (@switcher.current is not none) == @switcher.layout.can_keep(relays)
  }

  claim if succeeds and @switcher.current is some(routing) { has_said_just(routing) }
  claim if fails { @has_forgotten() }
  claim identical(@switcher.wear_file, old @switcher.wear_file)
  claim @switcher.folder.has_only_looked(old @switcher.folder)

  closed = @ask()
  @start_from(closed)
  in_order(closed)
}

// Goes by the latest answer, and asks nothing. It returns none before the first, after a failure,
// and if the matrix had two rows on a column or a relay outside the layout.
pub fn ReadbackSwitcher.connections(self) -> List<Connection>? { @switcher.connections() }

// Returns the writes that `switch_to` would make if nothing has moved since the latest answer.
pub fn ReadbackSwitcher.plan(self, wanted: [Connection]) -> List<Step> fails Refusal {
  @switcher.plan(wanted)
}

// Makes these connections and no others, and returns once the matrix has said that they're there. A
// Refusal asks nothing. After any other failure, the connections are unknown. If there's no answer,
// a request for no connections still opens every relay before it fails.
pub fn ReadbackSwitcher.switch_to(edit self, wanted: [Connection])
    fails Refusal | WrongRelays | DeviceError | Interrupted | io.Error
    uses Device, Readback, Timer, files, tasks {
  spec matrix = old @switcher.layout

  // No relay closes until the matrix has said, since the last open, that no unwanted one is closed.
  claim before Device.send(command) { command is not :close(_) or has_asked_since_each_open() }
  claim before Device.send(command) {
    command is not :close(_)
      or last Readback.ask returned :closed(relays)
        and every relay in relays { matrix.asks_for(wanted, relay) }
  }

  claim before Device.send(command) {
    if command is :close(relay) {
      matrix.asks_for(wanted, relay)
        and last Readback.ask returned :closed(relays)
        and not relays.has(relay)
    }
  }

  // It only succeeds if the last answer came after the last command, and is just what's wanted.
  claim if succeeds {
    has_asked_since_each_command()
      and last Readback.ask returned :closed(relays)
      and every relay: Relay { relays.has(relay) == matrix.asks_for(wanted, relay) }
  }

  claim if succeeds { @switcher.has_just(wanted) }
  claim if matrix.allows(wanted) {
    succeeds or @has_forgotten()
  } else {
    fails Refusal and Readback.ask never called and Device.send never called
  }

  target = layout.routing_for_request(@switcher.layout, wanted)
  kept = @break_paths(target).shared_with(target)
  prove has_said_just(kept)
  @make_paths(kept, target)
  prove has_said_just(target)
}

pub fn ReadbackSwitcher.wear(self) -> List<Wear> { @switcher.wear() }

pub fn ReadbackSwitcher.wear_of(self, connection: Connection) -> Wear fails Refusal {
  @switcher.wear_of(connection)
}

pub fn ReadbackSwitcher.near_rated_life(self, percent: Percent = 90) -> List<Wear> {
  @switcher.near_rated_life(percent)
}

pub fn ReadbackSwitcher.record_replacement(edit self, connection: Connection)
    fails Refusal | io.Error uses files {
  @switcher.record_replacement(connection)
}

// Takes in a call's first answer.
fn ReadbackSwitcher.start_from(edit self, closed: [Relay]) {
  claim (@switcher.current is not none) == @switcher.layout.can_keep(closed)
  claim if @switcher.current is some(routing) {
    every relay: Relay { routing.has(relay) == closed.has(relay) }
  }

  listed = Set.of(closed)
  @releasing.extend(@should_be_closed.filter(relay => not listed.has(relay)))
  @should_be_closed = closed
  @switcher.go_by(closed)
}

// The first half of a switch. It asks, and then opens the relays that aren't wanted, or all of them
// if the answer calls for that. It returns the connections that it could have kept.
fn ReadbackSwitcher.break_paths(edit self, wanted: Routing) -> Routing {
  spec matrix = old @switcher.layout

  claim before Device.send(command) { command is not :close(_) }
  claim before ReadbackSwitcher.start_from(_, first) { is_first_answer(first) }
  claim if succeeds {
    layout.covers(matrix, result)
      and any ReadbackSwitcher.start_from(_, first) returned _ {
        every relay: Relay {
          result.has(relay) == (matrix.can_keep(first) and first.has(relay))
        }
      }
  }

  claim if succeeds {
    has_asked_since_each_command()
      and @switcher.current is some(kept)
      and has_said_just(kept)
      and every relay: Relay { kept.has(relay) == (result.has(relay) and wanted.has(relay)) }
  }

  // It only opens what the answer calls for.
  claim before Device.send(command) {
    ReadbackSwitcher.ask failed _
      or last Readback.ask returned :closed(relays)
        and if matrix.can_keep(relays) {
          command is :open(relay) and relays.has(relay) and not wanted.has(relay)
        } else {
          command is :open_all
        }
  }

  // Only a request for nothing goes on after a question has failed, and that opens everything.
  claim before Device.send(command) {
    ReadbackSwitcher.ask never failed or wanted.is_empty() and command is :open_all
  }

  claim not wanted.is_empty() or ReadbackSwitcher.ask never failed or Switcher.move_to called
  claim if fails { @has_forgotten() }
  claim counts_each_real_close(old @switcher.wear_file, @switcher.wear_file)

  {
    closed = @ask()
    @start_from(closed)
    found = @switcher.current
    opening = match found {
      some(routing) => Move.open(closed, routing.without(wanted))
      none => Move.open_all(closed)
    }

    prove every relay: Relay {
      opening.expected.has(relay)
        == (matrix.can_keep(closed) and closed.has(relay) and wanted.has(relay))
    }

    prove matrix.can_keep(opening.expected)
    @move_and_check(opening)
    prove has_listed_just(opening.expected)
    found else Routing()
  } catch e {
    // A script that wants no connections gets its relays opened even if there's no answer. It has
    // nothing to close, so all of its questions are asked here.
    if wanted.is_empty() and @has_last_question_failed {
      @switcher.move_to(Routing())
      @forget()
    }

    fail e
  }
}

// The second half of a switch. `kept` is what the last answer listed.
fn ReadbackSwitcher.make_paths(edit self, kept: Routing, wanted: Routing) {
  proved require layout.covers(@switcher.layout, wanted)
  proved require every relay: Relay { not kept.has(relay) or wanted.has(relay) }

  claim before Device.send(command) {
    command is :close(relay)
      and wanted.has(relay)
      and not kept.has(relay)
      and Readback.ask never called
  }

  claim before Device.send(_) {
    every Device.send(earlier) returned _ { earlier is :close(_) }
  }

  claim if succeeds {
    @switcher.current is some(made) and every relay: Relay { made.has(relay) == wanted.has(relay) }
  }

  claim if succeeds {
    if wanted.without(kept).is_empty() {
      Device.send never called and Readback.ask never called
    } else {
      has_asked_since_each_command() and has_said_just(wanted)
    }
  }

  closing = Move.close_the_rest(kept.relays(), wanted.relays())
  prove every relay: Relay { closing.expected.has(relay) == wanted.has(relay) }
  prove closing.steps.is_empty() == wanted.without(kept).is_empty()
  prove @switcher.layout.can_keep(closing.expected)
  @move_and_check(closing)
}

// Every command that goes by an answer is sent from here. If any relay had to move, it asks again.
fn ReadbackSwitcher.move_and_check(edit self, move: Move) {
  claim before Device.send(command) { move.steps.has(:send(command)) and Readback.ask never called }
  claim before Device.send(_) {
    every Device.send(earlier) returned _ { move.steps.has(:send(earlier)) }
  }

  claim before Device.send(command) {
    command is not :close(_) or (old @releasing).is_empty() or Switcher.settle returned _
  }

  claim before Readback.ask() { has_settled_since_each_command() }
  claim if succeeds { ReadbackSwitcher.ask never failed }
  claim before Device.send(_) { not move.steps.is_empty() }
  claim before Readback.ask() { not move.steps.is_empty() }
  claim if succeeds and move.steps.is_empty() {
    Device.send.calls.size == 0 and Readback.ask.calls.size == 0
  }

  claim if succeeds {
    has_settled_since_each_command()
      and has_asked_since_each_command()
      and (move.steps.is_empty() or has_listed_just(move.expected))
      and @switcher.goes_by(move.expected)
  }

  claim if fails { @has_forgotten() }
  claim if not old @has_last_question_failed {
    @has_last_question_failed == (ReadbackSwitcher.ask failed _)
  }

  claim counts_each_real_close(old @switcher.wear_file, @switcher.wear_file)
  claim before ReadbackSwitcher.check(_, _, just_closed) { just_closed == move.closing }

  has_steps = not move.steps.is_empty()
  has_to_wait = move.has_to_wait_for(@releasing)
  @should_be_closed = move.expected
  {
    if has_to_wait { @switcher.settle() }
    @switcher.make_move(move)
    prove counts_each_close(old @switcher.wear_file, @switcher.wear_file)
    if has_to_wait or has_steps { @releasing = Set() }
    if has_steps { @check(move.expected, move.closing) }
  } catch e {
    @forget()
    fail e
  }
}

fn ReadbackSwitcher.check(edit self, expected: [Relay], just_closed: [Relay]) {
  proved require just_closed.all_distinct(relay => relay)

  // A close is taken back once if the answer shows its relay open, and never otherwise.
  claim every relay: Relay {
    retractions(relay) == if just_closed.has(relay) and was_last_found_open(relay) { 1 } else { 0 }
  }

  claim counts_each_real_close(old @switcher.wear_file, @switcher.wear_file)
  claim if succeeds {
    has_listed_just(expected) and identical(@switcher.current, old @switcher.current)
  }

  claim @has_last_question_failed == (ReadbackSwitcher.ask failed _)
  claim never uses Device

  @should_be_closed = @ask()
  closed = Set.of(@should_be_closed)

  // Each close was counted as it was sent, in case this answer never came. The wrong relays matter
  // more than a save that fails, which the next write makes up for.
  for relay in just_closed {
    if not closed.has(relay) {
      as_cleanup(() => @switcher.wear_file.retract_closure(edit @switcher.folder, relay)) catch _ {}
    }
  }

  wrongly_closed = closed.difference(Set.of(expected)).keys()
  wrongly_open = expected.filter(relay => not closed.has(relay))
  if wrongly_closed.is_empty() and wrongly_open.is_empty() {
    // The lock may have been lost during the question.
    return @switcher.folder.fail_unless_lock_was_always_kept()
  }

  fail WrongRelays {
    wrongly_closed: in_order(wrongly_closed),
    wrongly_open: in_order(wrongly_open),
  }
}

fn ReadbackSwitcher.ask(edit self) -> List<Relay> {
  claim before Readback.ask() { Readback.discard_input returned :done }
  claim if succeeds {
    last Readback.ask returned :closed(relays) and relays == result
  }

  claim Readback.ask.calls.size <= 1
  claim if succeeds { @switcher.has_only_looked(old @switcher) }
  claim if fails { @has_forgotten() }
  claim @has_last_question_failed == fails

  @has_last_question_failed = false
  {
    if not @is_at_rest { @come_to_rest() }
    @is_at_rest = true
    @get_answer()
  } catch e {
    @has_last_question_failed = true
    @forget()
    fail e
  }
}

fn ReadbackSwitcher.forget(edit self) {
  @switcher.forget()
  @is_at_rest = false
}

// Waits out what a killed script or a failed call may have left: a command on the link, or a
// question whose answer is still to come.
fn ReadbackSwitcher.come_to_rest(edit self) {
  @switcher.folder.fail_if_lock_is_replaced()
  Readback.end_line()
  wait(max(@switcher.layout.command_time + @switcher.layout.settle_time, @answer_time))
}

fn ReadbackSwitcher.get_answer(edit self) -> List<Relay> {
  // Another script may have taken over during any wait, and the answers would then be its own.
  @switcher.folder.fail_if_lock_is_replaced()
  match tasks.limit_waits(@answer_time + listen_time, () => Readback.discard_input()) {
    :done => {}
    :failed(error) => fail error
    :timed_out | :canceled | :malformed => give_up("it kept on talking")
  }

  closed = match ask_within(@answer_time) {
    :closed(relays) => relays
    :failed(error) => fail error
    :timed_out | :canceled | :malformed => give_up("none came within {@answer_time}")
  }

  @switcher.folder.fail_if_lock_is_replaced()
  closed
}

fn ask_within(time: Duration) -> Readback.ask {
  // The limit is just past the time, so that an answer may take all of it.
  tasks.limit_waits(time + 1us, () => {
    answer = Readback.ask()

    // A provider that blocks can't be stopped, but its answer is still late.
    if tasks.is_canceled() { :timed_out } else { answer }
  })
}

// A wait was cut short, either by the script's own deadline or by the answer time.
fn give_up(reason: Str) -> never {
  if tasks.is_canceled() { fail Interrupted {} }

  fail no_answer(reason)
}

fn in_order(relays: [Relay]) -> List<Relay> {
  Set.of(relays).keys().sorted_by(relay => (relay.column, relay.row))
}

// The connections are unknown, and the next question will wait for the matrix to be at rest.
spec fn ReadbackSwitcher.has_forgotten(self) -> Bool {
  @switcher.current is none and not @is_at_rest
}

// Nothing has changed, unless the lock has been found lost.
spec fn Switcher.has_only_looked(self, was: Switcher) -> Bool {
  identical(self, Switcher { ..was, folder: @folder }) and @folder.has_only_looked(was.folder)
}

spec fn ReadbackSwitcher.rest_time(self) -> Duration {
  max(@switcher.layout.command_time + @switcher.layout.settle_time, @answer_time)
}

spec fn is_first_answer(first: [Relay]) -> Bool {
  Device.send never called and last Readback.ask returned :closed(relays) and relays == first
}

spec fn has_said_just(routing: Routing) -> Bool {
  last Readback.ask returned :closed(relays)
    and every relay: Relay { relays.has(relay) == routing.has(relay) }
}

spec fn has_listed_just(expected: [Relay]) -> Bool {
  last Readback.ask returned :closed(relays)
    and every relay: Relay { relays.has(relay) == expected.has(relay) }
}

spec fn has_asked_since_each_open() -> Bool {
  after Device.send(command) returned _ { command is :close(_) or Readback.ask called }
}

spec fn has_asked_since_each_command() -> Bool {
  after Device.send(_) returned _ { Readback.ask called }
}

spec fn was_last_found_open(relay: Relay) -> Bool {
  last ReadbackSwitcher.ask returned closed and not closed.has(relay)
}

// Closes count as a Switcher's do, apart from those that are taken back.
spec fn counts_each_real_close(was: WearFile, now: WearFile) -> Bool {
  every relay: Relay {
    now.tally(relay).unconfirmed == was.tally(relay).unconfirmed + closes_failed(relay)
      and now.tally(relay).closures
        == was.tally(relay).closures + closes_taken(relay) - retractions(relay)
  }
}

spec fn retractions(relay: Relay) -> Int { WearFile.retract_closure(_, _, relay).calls.size }
