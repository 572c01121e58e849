import io
import relays { Device, DeviceError, Interrupted }
import system { FakeDisk }
import tasks
import ./bench { at, matrix, path, start }

with Device = matrix(link: 0s)
with Fs, Disk, FileInfo, FileControl = FakeDisk.new()

test "a path breaks and settles before its replacement makes" {
  var switcher = start()
  switcher.switch_to([path(1, 1), path(1, 3)])
  switcher.switch_to([path(1, 3), path(2, 1)])
  expect Device.commands
    == [:open_all, :close(at(1, 1)), :close(at(1, 3)), :open(at(1, 1)), :close(at(2, 1))]
  expect not Device.has_joined_sources
  expect switcher.connections() == [path(2, 1), path(1, 3)]
}

test "a relay that an earlier script left closed is opened by the first switch" {
  Device.closed = Set.of([at(1, 1)])
  var switcher = start()
  expect switcher.connections() is none and Device.commands.is_empty()

  switcher.switch_to([path(2, 1)])
  expect Device.closed.keys() == [at(2, 1)] and not Device.has_joined_sources
}

test "asking for the current set writes nothing" {
  var switcher = start()
  switcher.switch_to([path(1, 1), path(3, 2)])
  (commands, changes) = (Device.commands, Disk.changes_tried)

  same = [path(3, 2), path(1, 1), path(3, 2)]
  expect switcher.plan(same).is_empty()
  switcher.switch_to(same)
  expect Device.commands == commands and Disk.changes_tried == changes
}

test "a plan and a refusal change nothing" {
  var switcher = start()
  switcher.switch_to([path(1, 1)])
  commands = Device.commands

  expect switcher.plan([]) == [:send(:open(at(1, 1))), :settle]
  expect switcher.switch_to([path(1, 2), path(3, 2)]) fails :two_sources(_, _)
  expect Device.commands == commands and switcher.connections() == [path(1, 1)]
}

test "nothing closes after an open has failed, and the next switch starts afresh" {
  var switcher = start()
  switcher.switch_to([path(1, 1)])
  Device.writes_before_failure = 0
  expect switcher.switch_to([path(2, 1)]) fails DeviceError { .. }
  expect Device.closed.keys() == [at(1, 1)] and switcher.connections() is none
  expect Device.send(:close(at(2, 1))) never called

  Device.writes_before_failure = none
  switcher.switch_to([path(2, 1)])
  expect Device.commands[2..] == [:open_all, :close(at(2, 1))] and not Device.has_joined_sources
}

test "a wait that's cut short doesn't count as settling" {
  var switcher = start()
  switcher.switch_to([path(1, 1)])
  wanted = [path(2, 1)]
  expect tasks.limit_waits(2ms, () => switcher.switch_to(wanted)) fails Interrupted {}
  expect Device.closed.is_empty()

  switcher.switch_to(wanted)
  expect Device.closed.keys() == [at(2, 1)] and not Device.has_joined_sources
}

test "no relay closes while its wear can't be saved, but relays still open" {
  var switcher = start()
  switcher.switch_to([path(1, 1)])
  Fs.free_bytes = 0
  expect switcher.switch_to([path(2, 1)]) fails io.Error { reason: :full, .. }
  expect Device.closed.is_empty()
  expect switcher.switch_to([]) succeeds
}
