// People and other programs change the wear folder while a script is running.

import io
import relays { Device, FakeMatrix }
import system { FakeDisk }
import ./bench { at, link, settle_time, start }

with Device = FakeMatrix(release_time: settle_time)
with Fs, Disk, FileInfo, FileControl = FakeDisk.new()

test "a script whose lock was removed doesn't join its source to another script's" {
  var first = start()
  first.switch_to([])
  io.remove("wear/wear.lock")

  var second = start()
  second.switch_to([link("siggen", "dut")])
  _ = take second

  expect first.switch_to([link("psu", "dut")]) fails io.Error { path: "wear.lock", .. }
  expect Device.closed.keys() == [at(2, 1)] and not Device.has_joined_sources
  expect start().wear_of(link("siggen", "dut")).closures == 1
}
