// Connecting and disconnecting with no answer time.

import io
import relays { Command, Connection, ConnectionsUnknown, Device, DeviceError, Switcher }
import system { FakeDisk }
import ./bench {
  at, close, counts, link_time, matrix, message_of, open, open_all, path, settle_time, start_timed,
}

with Device = matrix()
with Fs, Disk, FileInfo, FileControl = FakeDisk.new()

fn start_on(paths: [Connection]) -> Switcher {
  var switcher = start_timed()
  switcher.switch_to(paths)
  Device.lines = []
  switcher
}

test "connect closes just its own relays, and counts them" {
  var switcher = start_on([path(1, 1)])
  began = Clock.monotonic()
  switcher.connect([path(2, 2), path(1, 3)])
  expect Device.lines == [close(2, 2), close(1, 3)]
  expect Clock.monotonic() - began == link_time * 2 + settle_time
  expect switcher.connections() == [path(1, 1), path(2, 2), path(1, 3)]

  before = counts(switcher.wear())
  _ = take switcher
  expect before == [(path(1, 1), 1, 0), (path(1, 3), 1, 0), (path(2, 2), 1, 0)]
  expect counts(start_timed().wear()) == before
}

test "a connection that's there already, or listed twice, gets no extra command" {
  var switcher = start_on([path(1, 1)])
  switcher.connect([path(2, 2), path(1, 1), path(2, 2)])
  expect Device.lines == [close(2, 2)]
}

test "connect is refused whole if another row has one of its columns" {
  var switcher = start_on([path(1, 1)])
  expect switcher.connect([path(3, 3), path(2, 1)]) fails :two_sources(path(1, 1), path(2, 1))
  expect switcher.connect([path(3, 3), path(2, 3)]) fails :two_sources(path(3, 3), path(2, 3))
  expect Device.lines.is_empty() and switcher.connections() == [path(1, 1)]
}

test "a new script can't connect until it has switched" {
  Device.closed = Set.of([at(1, 1)])
  var switcher = start_timed()
  expect switcher.connect([path(2, 1)]) fails ConnectionsUnknown {}
  expect message_of(() => switcher.connect([path(3, 3)]))
    == "it isn't known what's connected, so a switch has to come first"
  expect switcher.connect([path(9, 1)]) fails :unknown_row("r9")
  switcher.connect([])
  expect Device.lines.is_empty() and switcher.connections() is none
}

test "nor can one whose last call failed" {
  var switcher = start_on([path(1, 1)])
  Device.writes_before_failure = 0
  expect switcher.connect([path(2, 2)]) fails DeviceError { .. }
  expect switcher.connections() is none and switcher.wear_of(path(2, 2)).unconfirmed == 1

  Device.writes_before_failure = none
  expect switcher.connect([path(3, 2)]) fails ConnectionsUnknown {}
  switcher.switch_to([])
  switcher.connect([path(3, 2)])
  expect Device.lines == [open_all, close(3, 2)]
}

test "a script whose lock was removed connects nothing" {
  var switcher = start_on([path(1, 1)])
  io.remove("wear/wear.lock")
  expect switcher.connect([path(2, 2)]) fails io.Error { reason: :missing, .. }
  expect switcher.connect([]) fails io.Error { reason: :missing, .. }
  expect Device.lines.is_empty()
}

test "disconnect opens just its own relay, and what's already as asked takes no write or wait" {
  var switcher = start_on([path(1, 1), path(2, 2)])
  began = Clock.monotonic()
  switcher.disconnect([path(2, 2)])
  expect Device.lines == [open(2, 2)] and Clock.monotonic() - began == 50ms

  switcher.disconnect([path(2, 2)])
  switcher.connect([path(1, 1)])
  switcher.connect([])
  switcher.disconnect([])
  expect Device.lines == [open(2, 2)] and Clock.monotonic() - began == 50ms
  expect switcher.connections() == [path(1, 1)]
}

test "disconnect may name several rows of a column, but neither call takes an unknown name" {
  var switcher = start_on([path(1, 1), path(2, 2)])
  switcher.disconnect([path(1, 1), path(3, 1)])
  expect Device.lines == [open(1, 1)]

  expect switcher.connect([path(3, 3), path(9, 4)]) fails :unknown_row("r9")
  expect switcher.disconnect([path(2, 2), path(9, 4)]) fails :unknown_row("r9")
  expect switcher.disconnect([path(2, 2), path(4, 9)]) fails :unknown_column("c9")
  expect Device.lines == [open(1, 1)] and switcher.connections() == [path(2, 2)]
}

test "disconnect leaves a column alone if another row has it" {
  var switcher = start_on([path(1, 1)])
  switcher.disconnect([path(2, 1)])
  expect Device.lines.is_empty() and switcher.connections() == [path(1, 1)]
}

test "a new script's disconnect opens just what it's given, and the connections stay unknown" {
  Device.closed = Set.of([at(1, 1), at(2, 2)])
  var switcher = start_timed()
  began = Clock.monotonic()
  switcher.disconnect([])
  switcher.disconnect([path(2, 2), path(3, 2), path(3, 2)])
  expect Device.lines == [open(2, 2), open(2, 2), open(3, 2)]
  expect Clock.monotonic() - began == link_time * 4 + settle_time
  expect Device.closed.keys() == [at(1, 1)] and switcher.connections() is none
}

// The first command lands on the end of a line that was cut short, so the matrix ignores both.
type AfterHalfALine { is_cut: Bool = true }

AfterHalfALine is Device {
  fn send(edit self, command: Command) fails DeviceError {
    if not replace(edit @is_cut, false) { Device.send(command) }
  }
}

test "a disconnect after a failed one works, even if that left half a line" {
  var switcher = start_on([path(1, 1), path(2, 2)])
  Device.writes_before_failure = 0
  expect switcher.disconnect([path(2, 2)]) fails DeviceError { .. }
  expect switcher.connections() is none

  Device.writes_before_failure = none
  with Device = AfterHalfALine {} { switcher.disconnect([path(2, 2)]) }
  expect Device.closed.keys() == [at(1, 1)]
}

test "a script whose lock was removed still disconnects, until another script starts" {
  var switcher = start_on([path(1, 1), path(2, 2)])
  io.remove("wear/wear.lock")
  expect switcher.disconnect([path(2, 2)]) fails io.Error { reason: :missing, .. }

  _ = start_timed()
  expect switcher.disconnect([path(1, 1)]) fails io.Error { reason: :changed, .. }
  expect Device.lines == [open(2, 2)]
}

test "a commit or a rollback makes again what was disconnected during its transaction" {
  commits = each(true, false)
  var switcher = start_on([path(1, 1), path(3, 3)])
  transaction = switcher.begin([path(2, 1), path(3, 3)])
  switcher.disconnect([path(3, 3)]) catch e { panic("{e}") }
  if commits { switcher.commit(take transaction) } else { switcher.roll_back(take transaction) }

  expect switcher.connections() == [path(if commits { 2 } else { 1 }, 1), path(3, 3)]
  expect Device.closures(at(3, 3)) == 2
}

test "a commit or a rollback undoes a connect that was made during its transaction" {
  commits = each(true, false)
  var switcher = start_on([path(1, 1)])
  transaction = switcher.begin([path(2, 1)])
  switcher.connect([path(3, 3)]) catch e { panic("{e}") }
  if commits { switcher.commit(take transaction) } else { switcher.roll_back(take transaction) }

  row = if commits { 2 } else { 1 }
  expect Device.lines == [open(1, 1), close(3, 3), open(3, 3), close(row, 1)]
  expect switcher.connections() == [path(row, 1)]
}
