// A fake matrix, for the tests of scripts that use this package.

import sim

// Records the commands that it gets, and moves its relays as a real matrix would. Under `simulate`,
// a command may fail, before or after it's carried out.
//
// It can stand behind a link that queues commands, as a serial line does. A write returns at once,
// and the fields then show the matrix as it will be when that command has arrived.
//
// It also provides `Readback`. An answer lists an opened relay as open even while it's releasing.
pub shared type FakeMatrix {
  pub commands: List<Command> = [],        // in the order that they were carried out
  pub closed: Set<Relay> = Set(),          // Set this to start with relays that were left closed.
  pub release_time: Duration = 0s,         // how long a relay goes on conducting after it's opened
  pub link_time: Duration = 0s,            // how long a command takes, after those before it
  pub close_link_time: Duration? = none,   // If it's set, a close takes this long instead.
  pub writes_before_failure: Int? = none,  // If it's set, this many more work, and the rest fail.
  pub lines: List<Line> = [],              // the commands, with the questions among them
  pub welded: Set<Relay> = Set(),          // Once one of these is closed, it never opens.
  pub dead: Set<Relay> = Set(),            // These never close.
  pub is_silent: Bool = false,             // It still obeys commands, but answers no question.
  pub answer_delay: Duration = 0s,         // how long an answer takes, once its question arrives
  pub readonly arrivals: List<Arrival> = [],
  pub readonly has_joined_sources: Bool = false,
  closure_counts: Map<Relay, Int> = Map(),
  opened_at: Map<Relay, MonotonicTime> = Map(),
  link_is_free_at: MonotonicTime? = none,
}

pub type Line = question | command(Command)

// When a command reaches the matrix, which may still be in the future.
pub data Arrival { command: Command, time: MonotonicTime }

// A link does most harm when its opens are slow and its closes are quick. To test for that, pass a
// `close_link_time` of zero.
pub fn FakeMatrix.new(
  release_time: Duration = 0s,
  link_time: Duration = 0s,
  close_link_time: Duration? = none,
) -> FakeMatrix {
  FakeMatrix { release_time, link_time, close_link_time }
}

// How often a relay has gone from open to closed.
pub fn FakeMatrix.closures(self, relay: Relay) -> Int { @closure_counts.get(relay) else 0 }

// Opens the relays without a command, as a matrix's reset button does.
pub fn FakeMatrix.reset(edit self) { @open_all(Clock.monotonic()) }

pub FakeMatrix is Device {
  fn send(edit self, command: Command) fails DeviceError {
    @check_plug()
    if sim.should_fail("before a relay moves") { fail DeviceError { reason: "the write was lost" } }

    time = @carry(:command(command))
    @commands.push(command)
    @arrivals.push(Arrival { command, time })
    match command {
      :open_all => @open_all(time)
      :open(relay) => @open(relay, time)
      :close(relay) => @close(relay, time)
    }

    if sim.should_fail("after a relay moves") { fail DeviceError { reason: "the link dropped" } }
  }
}

// It never cuts a line short, and an answer that nobody waits for is lost.
pub FakeMatrix is Readback {
  fn end_line(self) fails DeviceError {
    if sim.should_fail("in a blank line") { fail DeviceError { reason: "the write was lost" } }
  }

  fn discard_input(self) -> Readback.discard_input {
    if sim.should_fail("in a read") { :failed(no_answer("the link dropped")) } else { :done }
  }

  fn ask(edit self) -> Readback.ask {
    @check_plug() catch e { return :failed(e) }
    answered_at = @carry(:question) + @answer_delay
    if @is_silent { return :timed_out }
    if sim.should_fail("in an answer") { return :failed(no_answer("it was garbled")) }

    Sim.delay((answered_at - Clock.monotonic()).micros().ceil_div(1000))
    :closed(@closed.keys())
  }
}

fn FakeMatrix.check_plug(edit self) fails DeviceError {
  if @writes_before_failure is some(left) {
    if left <= 0 { fail DeviceError { reason: "it's unplugged" } }
    @writes_before_failure = left - 1
  }
}

// Puts a line on the link, and returns when it arrives.
fn FakeMatrix.carry(edit self, line: Line) -> MonotonicTime {
  now = Clock.monotonic()
  leaves_at = max(now, @link_is_free_at else now)
  is_close = line is :command(:close(_))
  time = leaves_at + if is_close { @close_link_time else @link_time } else { @link_time }
  @lines.push(line)
  @link_is_free_at = time
  time
}

fn FakeMatrix.open_all(edit self, now: MonotonicTime) {
  for relay in @closed.keys() { @open(relay, now) }
}

fn FakeMatrix.open(edit self, relay: Relay, now: MonotonicTime) {
  if @welded.has(relay) { return }

  if @closed.has(relay) { @opened_at[relay] = now }
  @closed.swap_remove(relay)
}

fn FakeMatrix.close(edit self, relay: Relay, now: MonotonicTime) {
  if @dead.has(relay) { return }

  releasing = @opened_at.filter((_, time) => now - time < @release_time).keys()
  if (@closed.keys() + releasing).any(other => other.column == relay.column and other != relay) {
    @has_joined_sources = true
  }

  if not @closed.has(relay) { @closure_counts.increment(relay) }
  @closed.add(relay)
}
