// The matrix that the tests share. It's 4 x 4, and stands behind a link that queues commands.

import grants
import relays {
  Arrival, Connection, FakeMatrix, Layout, Line, ReadbackSwitcher, Relay, Switcher, Wear,
}
import sim

pub const settle_time = 30ms
pub const link_time = 20ms
pub const answer_time = 100ms

pub fn matrix(link: Duration = link_time) -> FakeMatrix {
  FakeMatrix(release_time: settle_time, link_time: link)
}

// The rows are r1, r2 and so on, and the columns c1, c2 and so on.
pub fn layout(
  command_time: Duration = link_time,
  rows: Size = 4,
  columns: Size = 4,
  settle: Duration = settle_time,
) -> Layout {
  row_names = List.filled_by(rows, index => "r{index + 1}")
  column_names = List.filled_by(columns, index => "c{index + 1}")
  Layout(row_names, column_names, settle, rated_life: 10, command_time: command_time) catch e {
    panic("{e}")
  }
}

// Unless it's given a layout, it has no command time, and so suits `matrix(link: 0s)`.
pub fn start(given: Layout = layout(0s)) -> Switcher {
  Switcher.open(given, grants.writable("wear"))
}

// With either of these two, the disk takes no time, so it can't hide a wait that's too short.
pub fn start_timed(given: Layout = layout()) -> Switcher {
  sim.set_max_delay(0ms)
  start(given)
}

pub fn start_readback(
  time: Duration = answer_time,
  command_time: Duration = link_time,
) -> ReadbackSwitcher {
  sim.set_max_delay(0ms)
  ReadbackSwitcher.open(layout(command_time).with_answer_time(time), grants.writable("wear"))
}

pub fn path(row: Int, column: Int) -> Connection {
  Connection { row: "r{row}", column: "c{column}" }
}

pub fn at(row: Int, column: Int) -> Relay { Relay { row, column } }

pub const question = Line.question
pub const open_all = Line.command(:open_all)

pub fn open(row: Int, column: Int) -> Line { :command(:open(at(row, column))) }

pub fn close(row: Int, column: Int) -> Line { :command(:close(at(row, column))) }

// Lists each relay that has a count, with its closures and then its unconfirmed ones.
pub fn counts(all: [Wear]) -> List<(Connection, Int, Int)> {
  worn = all.filter(wear => wear.closures > 0 or wear.unconfirmed > 0)
  worn.map(wear => (wear.connection, wear.closures, wear.unconfirmed))
}

// Each open reaches the matrix at least the settle time before any later close does.
pub fn expect_opens_to_settle(arrivals: [Arrival]) {
  for index, earlier in arrivals {
    for later in arrivals[index..] {
      if earlier.command is not :close(_) and later.command is :close(_) {
        expect later.time - earlier.time >= settle_time
      }
    }
  }
}
