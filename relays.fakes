// A fake matrix, for the tests of scripts that use this package.

import sim

// Records the commands that it gets, and moves its relays as a real matrix would. Under `simulate`,
// a command may fail, before or after it's carried out.
//
// It can stand behind a link that queues commands, as a serial line does. A write returns at once,
// and the fields then show the matrix as it will be when that command has arrived.
pub shared type FakeMatrix {
  pub commands: List<Command> = [],        // in the order that they were carried out
  pub closed: Set<Relay> = Set(),          // Set this to start with relays that were left closed.
  pub release_time: Duration = 0s,         // how long a relay goes on conducting after it's opened
  pub link_time: Duration = 0s,            // how long a command takes, after those before it
  pub close_link_time: Duration? = none,   // If it's set, a close takes this long instead.
  pub writes_before_failure: Int? = none,  // If it's set, this many more work, and the rest fail.
  pub readonly arrivals: List<Arrival> = [],
  pub readonly has_joined_sources: Bool = false,
  closure_counts: Map<Relay, Int> = Map(),
  opened_at: Map<Relay, MonotonicTime> = Map(),
}

// When a command reaches the matrix, which may still be in the future.
pub data Arrival { command: Command, time: MonotonicTime }

// A link does most harm when its opens are slow and its closes are quick. To test for that, pass a
// `close_link_time` of zero.
pub fn FakeMatrix.new(
  release_time: Duration = 0s,
  link_time: Duration = 0s,
  close_link_time: Duration? = none,
) -> FakeMatrix {
  FakeMatrix { release_time, link_time, close_link_time }
}

// How often a relay has gone from open to closed.
pub fn FakeMatrix.closures(self, relay: Relay) -> Int { @closure_counts.get(relay) else 0 }

pub FakeMatrix is Device {
  fn send(edit self, command: Command) fails DeviceError {
    if @writes_before_failure is some(left) {
      if left <= 0 { fail DeviceError { reason: "it's unplugged" } }
      @writes_before_failure = left - 1
    }

    if sim.should_fail("before a relay moves") { fail DeviceError { reason: "the write was lost" } }

    time = @arrival_time(command)
    @commands.push(command)
    @arrivals.push(Arrival { command, time })
    match command {
      :open_all => for relay in @closed.keys() { @open(relay, time) }
      :open(relay) => @open(relay, time)
      :close(relay) => @close(relay, time)
    }

    if sim.should_fail("after a relay moves") { fail DeviceError { reason: "the link dropped" } }
  }
}

fn FakeMatrix.arrival_time(self, command: Command) -> MonotonicTime {
  now = Clock.monotonic()
  leaves_at = max(now, @arrivals.last()?.time else now)
  leaves_at
    + if command is :close(_) and @close_link_time is some(time) { time } else { @link_time }
}

fn FakeMatrix.open(edit self, relay: Relay, now: MonotonicTime) {
  if @closed.has(relay) { @opened_at[relay] = now }
  @closed.swap_remove(relay)
}

fn FakeMatrix.close(edit self, relay: Relay, now: MonotonicTime) {
  releasing = @opened_at.filter((_, time) => now - time < @release_time).keys()
  if (@closed.keys() + releasing).any(other => other.column == relay.column and other != relay) {
    @has_joined_sources = true
  }

  if not @closed.has(relay) { @closure_counts.increment(relay) }
  @closed.add(relay)
}
