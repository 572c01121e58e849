// The 4 x 4 matrix on a slow link that the tests of reading back share.

import grants
import relays { Connection, FakeMatrix, Layout, Line, ReadbackSwitcher, Relay }
import sim

pub const settle_time = 30ms
pub const link_time = 20ms
pub const answer_time = 100ms

pub fn matrix() -> FakeMatrix { FakeMatrix(release_time: settle_time, link_time: link_time) }

pub fn layout(command_time: Duration = link_time) -> Layout {
  rows = List.filled_by(4, index => "r{index + 1}")
  columns = List.filled_by(4, index => "c{index + 1}")
  Layout(rows, columns, settle_time, 1000, command_time)
}

pub fn start(time: Duration = answer_time, command_time: Duration = link_time) -> ReadbackSwitcher {
  sim.set_max_delay(0ms)  // The disk takes no time, so it can't hide a wait that's too short.
  ReadbackSwitcher.open(layout(command_time).with_answer_time(time), grants.writable("wear"))
}

pub fn path(row: Int, column: Int) -> Connection {
  Connection { row: "r{row}", column: "c{column}" }
}

pub const question = Line.question
pub const open_all = Line.command(:open_all)

pub fn open(row: Int, column: Int) -> Line { :command(:open(Relay { row, column })) }

pub fn close(row: Int, column: Int) -> Line { :command(:close(Relay { row, column })) }

// Lists each relay that has a count, with its closures and then its unconfirmed ones.
pub fn counts(switcher: ReadbackSwitcher) -> List<(Connection, Int, Int)> {
  worn = switcher.wear().filter(wear => wear.closures > 0 or wear.unconfirmed > 0)
  worn.map(wear => (wear.connection, wear.closures, wear.unconfirmed))
}
