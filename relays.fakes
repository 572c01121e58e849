// A fake matrix, for the tests of scripts that use this package.

import sim

// Records the commands that it gets, and moves its relays as a real matrix would. Under `simulate`,
// a command may fail, before or after it's carried out.
pub shared type FakeMatrix {
  pub commands: List<Command> = [],        // in the order that they were carried out
  pub closed: Set<Relay> = Set(),          // Set this to start with relays that were left closed.
  pub release_time: Duration = 0s,         // how long a relay goes on conducting after it's opened
  pub writes_before_failure: Int? = none,  // If it's set, this many more work, and the rest fail.
  pub readonly has_joined_sources: Bool = false,
  closure_counts: Map<Relay, Int> = Map(),
  opened_at: Map<Relay, MonotonicTime> = Map(),
}

pub fn FakeMatrix.new(release_time: Duration = 0s) -> FakeMatrix { FakeMatrix { release_time } }

// How often a relay has gone from open to closed.
pub fn FakeMatrix.closures(self, relay: Relay) -> Int { @closure_counts.get(relay) else 0 }

pub FakeMatrix is Device {
  fn send(edit self, command: Command) fails DeviceError {
    if @writes_before_failure is some(left) {
      if left <= 0 { fail DeviceError { reason: "it's unplugged" } }
      @writes_before_failure = left - 1
    }

    if sim.should_fail("before a relay moves") { fail DeviceError { reason: "the write was lost" } }

    @commands.push(command)
    match command {
      :open_all => for relay in @closed.keys() { @open(relay) }
      :open(relay) => @open(relay)
      :close(relay) => @close(relay)
    }

    if sim.should_fail("after a relay moves") { fail DeviceError { reason: "the link dropped" } }
  }
}

fn FakeMatrix.open(edit self, relay: Relay) {
  if @closed.has(relay) { @opened_at[relay] = Clock.monotonic() }
  @closed.swap_remove(relay)
}

fn FakeMatrix.close(edit self, relay: Relay) {
  now = Clock.monotonic()
  releasing = @opened_at.filter((_, time) => now - time < @release_time).keys()
  if (@closed.keys() + releasing).any(other => other.column == relay.column and other != relay) {
    @has_joined_sources = true
  }

  if not @closed.has(relay) { @closure_counts.increment(relay) }
  @closed.add(relay)
}
