// The small matrix that the tests share.

import grants
import relays { Arrival, Connection, Layout, Relay, Switcher }

pub const settle_time = 10ms

pub fn layout(command_time: Duration = 0s) -> Layout {
  rows: List<Text> = ["psu", "siggen", "load"]
  Layout(rows, ["dut", "scope", "meter"], settle_time, rated_life: 10, command_time: command_time)
}

pub fn start(command_time: Duration = 0s) -> Switcher {
  Switcher.open(layout(command_time), grants.writable("wear"))
}

pub fn link(row: Str, column: Str) -> Connection { Connection { row, column } }

pub fn at(row: Int, column: Int) -> Relay { Relay { row, column } }

// Each open reaches the matrix at least the settle time before any later close does.
pub fn expect_opens_to_settle(arrivals: [Arrival]) {
  for index, earlier in arrivals {
    for later in arrivals[index..] {
      if earlier.command is not :close(_) and later.command is :close(_) {
        expect later.time - earlier.time >= settle_time
      }
    }
  }
}
