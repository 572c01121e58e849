// Connecting and disconnecting with no answer time.

import grants
import io
import relays { Connection, ConnectionsUnknown, Device, DeviceError, Switcher }
import sim
import system { FakeDisk }
import ./bench { at }
import ./readback_bench { close, layout, link_time, matrix, open, open_all, path, settle_time }

with Device = matrix()
with Fs, Disk, FileInfo, FileControl = FakeDisk.new()

fn start() -> Switcher {
  sim.set_max_delay(0ms)
  Switcher.open(layout(), grants.writable("wear"))
}

fn start_on(paths: [Connection]) -> Switcher {
  var switcher = start()
  switcher.switch_to(paths)
  Device.lines = []
  switcher
}

fn closures(switcher: Switcher) -> List<(Connection, Int)> {
  switcher.wear().filter(wear => wear.closures > 0).map(wear => (wear.connection, wear.closures))
}

test "connect closes just its own relays, and counts them" {
  var switcher = start_on([path(1, 1)])
  began = Clock.monotonic()
  switcher.connect([path(2, 2), path(1, 3)])
  expect Device.lines == [close(2, 2), close(1, 3)]
  expect Clock.monotonic() - began == link_time * 2 + settle_time
  expect switcher.connections() == [path(1, 1), path(2, 2), path(1, 3)]

  counts = closures(switcher)
  _ = take switcher
  expect counts == [(path(1, 1), 1), (path(1, 3), 1), (path(2, 2), 1)]
  expect closures(start()) == counts
}

test "a connection that's there already, or listed twice, gets no extra command" {
  var switcher = start_on([path(1, 1)])
  switcher.connect([path(2, 2), path(1, 1), path(2, 2)])
  expect Device.lines == [close(2, 2)]
}

test "connect is refused whole if another row has one of its columns" {
  var switcher = start_on([path(1, 1)])
  expect switcher.connect([path(3, 3), path(2, 1)]) fails :two_sources(path(1, 1), path(2, 1))
  expect switcher.connect([path(3, 3), path(2, 3)]) fails :two_sources(path(3, 3), path(2, 3))
  expect Device.lines.is_empty() and switcher.connections() == [path(1, 1)]
}

test "a new script can't connect until it has switched" {
  Device.closed = Set.of([at(1, 1)])
  var switcher = start()
  expect switcher.connect([path(2, 1)]) fails ConnectionsUnknown {}
  expect switcher.connect([path(9, 1)]) fails :unknown_row("r9")
  switcher.connect([])
  expect Device.lines.is_empty() and switcher.connections() is none
}

test "nor can one whose last call failed" {
  var switcher = start_on([path(1, 1)])
  Device.writes_before_failure = 0
  expect switcher.connect([path(2, 2)]) fails DeviceError { .. }
  expect switcher.connections() is none and switcher.wear_of(path(2, 2)).unconfirmed == 1

  Device.writes_before_failure = none
  expect switcher.connect([path(3, 2)]) fails ConnectionsUnknown {}
  switcher.switch_to([])
  switcher.connect([path(3, 2)])
  expect Device.lines == [open_all, close(3, 2)]
}

test "a script whose lock was removed connects nothing" {
  var switcher = start_on([path(1, 1)])
  io.remove("wear/wear.lock")
  expect switcher.connect([path(2, 2)]) fails io.Error { reason: :missing, .. }
  expect switcher.connect([]) fails io.Error { reason: :missing, .. }
  expect Device.lines.is_empty()
}

test "a commit or a rollback undoes a connect that was made during its transaction" {
  commits = each(true, false)
  var switcher = start_on([path(1, 1)])
  transaction = switcher.begin([path(2, 1)])
  switcher.connect([path(3, 3)]) catch e { panic("{e}") }
  if commits { switcher.commit(take transaction) } else { switcher.roll_back(take transaction) }

  row = if commits { 2 } else { 1 }
  expect Device.lines == [open(1, 1), close(3, 3), open(3, 3), close(row, 1)]
  expect switcher.connections() == [path(row, 1)]
}
