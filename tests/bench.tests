// The small matrix that the tests share.

import grants
import relays { Connection, Layout, Relay, Switcher }

pub const settle_time = 10ms

pub fn layout() -> Layout {
  Layout(["psu", "siggen", "load"], ["dut", "scope", "meter"], settle_time, rated_life: 10)
}

pub fn start() -> Switcher { Switcher.open(layout(), grants.writable("wear")) }

pub fn link(row: Str, column: Str) -> Connection { Connection { row, column } }

pub fn at(row: Int, column: Int) -> Relay { Relay { row, column } }
