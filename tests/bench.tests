// What the tests share: a 4 x 4 matrix behind a link that queues commands, the ways to drive it,
// and the checks for harm.

import grants
import relays {
  Command, Connection, Device, DeviceError, FakeMatrix, Layout, Line, ReadbackSwitcher, Relay,
  Switcher, Wear,
}
import sim
import tasks

// This only lets the helpers here read the fake. Each file of tests provides its own.
with Device = matrix()

pub const settle_time = 30ms
pub const link_time = 20ms
pub const answer_time = 100ms

pub fn matrix(link: Duration = link_time) -> FakeMatrix {
  FakeMatrix(release_time: settle_time, link_time: link)
}

// The rows are r1, r2 and so on, and the columns c1, c2 and so on.
pub fn layout(
  command_time: Duration = link_time,
  rows: Size = 4,
  columns: Size = 4,
  settle: Duration = settle_time,
) -> Layout {
  row_names = List.filled_by(rows, index => "r{index + 1}")
  column_names = List.filled_by(columns, index => "c{index + 1}")
  Layout(row_names, column_names, settle, rated_life: 10, command_time: command_time) catch e {
    panic("{e}")
  }
}

// Unless it's given a layout, it has no command time, and so suits `matrix(link: 0s)`.
pub fn start(given: Layout = layout(0s)) -> Switcher {
  Switcher.open(given, grants.writable("wear"))
}

// With either of these two, the disk takes no time, so it can't hide a wait that's too short.
pub fn start_timed(given: Layout = layout()) -> Switcher {
  sim.set_max_delay(0ms)
  start(given)
}

pub fn start_readback(
  time: Duration = answer_time,
  command_time: Duration = link_time,
) -> ReadbackSwitcher {
  sim.set_max_delay(0ms)
  open_readback(layout(command_time), time)
}

fn open_readback(given: Layout, time: Duration) -> ReadbackSwitcher {
  ReadbackSwitcher.open(given.with_answer_time(time), grants.writable("wear"))
}

pub fn path(row: Int, column: Int) -> Connection {
  Connection { row: "r{row}", column: "c{column}" }
}

pub fn at(row: Int, column: Int) -> Relay { Relay { row, column } }

pub const question = Line.question
pub const open_all = Line.command(:open_all)

pub fn open(row: Int, column: Int) -> Line { :command(:open(at(row, column))) }

pub fn close(row: Int, column: Int) -> Line { :command(:close(at(row, column))) }

// Lists each relay that has a count, with its closures and then its unconfirmed ones.
pub fn counts(all: [Wear]) -> List<(Connection, Int, Int)> {
  worn = all.filter(wear => wear.closures > 0 or wear.unconfirmed > 0)
  worn.map(wear => (wear.connection, wear.closures, wear.unconfirmed))
}

// Every call that can move relays.
pub type Call = switch_to | begin_and_commit | begin_and_roll_back | connect | disconnect

// Lets one test drive a Switcher or a ReadbackSwitcher.
pub type Either = plain(Switcher) | asking(ReadbackSwitcher)

pub fn start_either(given: Layout = layout(), time: Duration? = none) -> Either {
  if time is some(limit) { :asking(open_readback(given, limit)) } else { :plain(start(given)) }
}

pub fn Either.make(edit self, call: Call, wanted: [Connection]) {
  match edit self {
    :plain(switcher) => match call {
      :switch_to => switcher.switch_to(wanted)
      :begin_and_commit => switcher.commit(switcher.begin(wanted))
      :begin_and_roll_back => switcher.roll_back(switcher.begin(wanted))
      :connect => switcher.connect(wanted)
      :disconnect => switcher.disconnect(wanted)
    }
    :asking(switcher) => match call {
      :switch_to => switcher.switch_to(wanted)
      :begin_and_commit => switcher.commit(switcher.begin(wanted))
      :begin_and_roll_back => switcher.roll_back(switcher.begin(wanted))
      :connect => switcher.connect(wanted)
      :disconnect => switcher.disconnect(wanted)
    }
  }
}

pub fn Either.switch_to(edit self, wanted: [Connection]) { @make(:switch_to, wanted) }

pub fn Either.connect(edit self, wanted: [Connection]) { @make(:connect, wanted) }

pub fn Either.record_replacement(edit self, connection: Connection) {
  match edit self {
    :plain(switcher) => switcher.record_replacement(connection)
    :asking(switcher) => switcher.record_replacement(connection)
  }
}

pub fn Either.wear(self) -> List<Wear> {
  match self {
    :plain(switcher) => switcher.wear()
    :asking(switcher) => switcher.wear()
  }
}

pub fn Either.connections(self) -> List<Connection>? {
  match self {
    :plain(switcher) => switcher.connections()
    :asking(switcher) => switcher.connections()
  }
}

pub type Stop = deadline | cancel

pub fn stop_after<E>(stop: Stop, time: Duration, work: fn() fails E) fails E {
  match stop {
    :deadline => tasks.limit_waits(time, work)
    :cancel => tasks.cancel_when(work, () => { _ = tasks.sleep(time) })
  }
}

// Returns what a call's failure says.
pub fn message_of<E: Shown>(call: fn() fails E) -> Text {
  call() catch e { return "{e}" }
  panic("the call succeeded")
}

// The script dies just after it has written this many more commands. With zero, it never does.
pub type Killed { pub writes: Int }

pub Killed is Device {
  fn send(edit self, command: Command) fails DeviceError {
    Device.send(command)
    @writes -= 1
    if @writes == 0 { fail DeviceError { reason: "the script was killed" } }
  }
}

// Each open reaches the matrix at least its release time before any later close does.
pub fn expect_opens_to_settle() {
  arrivals = Device.arrivals
  for index, earlier in arrivals {
    for later in arrivals[index..] {
      if earlier.command is not :close(_) and later.command is :close(_) {
        expect later.time - earlier.time >= Device.release_time
      }
    }
  }
}

// The count is never above the truth, and each closure that it lacks is there as unconfirmed.
pub fn expect_no_harm() {
  expect not Device.has_joined_sources
  expect_opens_to_settle()
  for wear in start().wear() {
    expect wear.closures <= Device.closures(wear.relay) <= wear.closures + wear.unconfirmed
  }
}
