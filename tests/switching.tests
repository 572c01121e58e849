import io
import relays { Device, DeviceError, FakeMatrix, Interrupted }
import system { FakeDisk }
import tasks
import ./bench { at, link, settle_time, start }

with Device = FakeMatrix(release_time: settle_time)
with Fs, Disk, FileInfo, FileControl = FakeDisk.new()

test "a path breaks and settles before its replacement makes" {
  var switcher = start()
  switcher.switch_to([link("psu", "dut"), link("psu", "meter")])
  switcher.switch_to([link("psu", "meter"), link("siggen", "dut")])
  expect Device.commands
    == [:open_all, :close(at(1, 1)), :close(at(1, 3)), :open(at(1, 1)), :close(at(2, 1))]
  expect not Device.has_joined_sources
  expect switcher.connections() == [link("siggen", "dut"), link("psu", "meter")]
}

test "a relay that an earlier script left closed is opened by the first switch" {
  Device.closed = Set.of([at(1, 1)])
  var switcher = start()
  expect switcher.connections() is none and Device.commands.is_empty()

  switcher.switch_to([link("siggen", "dut")])
  expect Device.closed.keys() == [at(2, 1)] and not Device.has_joined_sources
}

test "asking for the current set writes nothing" {
  var switcher = start()
  switcher.switch_to([link("psu", "dut"), link("load", "scope")])
  (commands, changes) = (Device.commands, Disk.changes_tried)

  same = [link("load", "scope"), link("psu", "dut"), link("load", "scope")]
  expect switcher.plan(same).is_empty()
  switcher.switch_to(same)
  expect Device.commands == commands and Disk.changes_tried == changes
}

test "a plan and a refusal change nothing" {
  var switcher = start()
  switcher.switch_to([link("psu", "dut")])
  commands = Device.commands

  expect switcher.plan([]) == [:send(:open(at(1, 1))), :settle]
  expect switcher.switch_to([link("psu", "scope"), link("load", "scope")]) fails :two_sources(_, _)
  expect Device.commands == commands and switcher.connections() == [link("psu", "dut")]
}

test "nothing closes after an open has failed, and the next switch starts afresh" {
  var switcher = start()
  switcher.switch_to([link("psu", "dut")])
  Device.writes_before_failure = 0
  expect switcher.switch_to([link("siggen", "dut")]) fails DeviceError { .. }
  expect Device.closed.keys() == [at(1, 1)] and switcher.connections() is none
  expect Device.send(:close(at(2, 1))) never called

  Device.writes_before_failure = none
  switcher.switch_to([link("siggen", "dut")])
  expect Device.commands[2..] == [:open_all, :close(at(2, 1))] and not Device.has_joined_sources
}

test "a wait that's cut short doesn't count as settling" {
  var switcher = start()
  switcher.switch_to([link("psu", "dut")])
  wanted = [link("siggen", "dut")]
  expect tasks.limit_waits(2ms, () => switcher.switch_to(wanted)) fails Interrupted {}
  expect Device.closed.is_empty()

  switcher.switch_to(wanted)
  expect Device.closed.keys() == [at(2, 1)] and not Device.has_joined_sources
}

test "no relay closes while its wear can't be saved, but relays still open" {
  var switcher = start()
  switcher.switch_to([link("psu", "dut")])
  Fs.free_bytes = 0
  expect switcher.switch_to([link("siggen", "dut")]) fails io.Error { reason: :full, .. }
  expect Device.closed.is_empty()
  expect switcher.switch_to([]) succeeds
}
