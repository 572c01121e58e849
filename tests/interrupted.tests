// A call that's stopped by a deadline or a cancel fails as interrupted, wherever that falls.

import relays { Device, Interrupted, Readback }
import system { FakeDisk }
import tasks
import ./either_bench { start }
import ./readback_bench { layout, matrix, path }

with Device, Readback = matrix()
with Fs, Disk, FileInfo, FileControl = FakeDisk.new()

test "a call whose deadline has passed fails as interrupted, and counts nothing" {
  var switcher = start(layout())
  switcher.switch_to([path(1, 1)])
  before = switcher.wear()

  Device.lines = []
  expect tasks.limit_waits(0s, () => switcher.connect([path(2, 2)])) fails Interrupted {}
  expect Device.lines.is_empty()

  switcher.switch_to([path(1, 1)])
  wanted = [path(1, 1), path(2, 2)]
  expect tasks.limit_waits(0s, () => switcher.switch_to(wanted)) fails Interrupted {}

  counts = switcher.wear()
  expect counts[1..] == before[1..]
  _ = take switcher
  expect start(layout()).wear() == counts
}
