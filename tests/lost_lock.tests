// A script that has found its lock lost stays stopped, even if the lock is put back.

import io
import relays { Device, Readback }
import system { FakeDisk }
import ./bench { at }
import ./either_bench { start }
import ./readback_bench { layout, matrix, open, path }

with Device, Readback = matrix()
with Fs, Disk, FileInfo, FileControl = FakeDisk.new()

test "a script whose folder comes back doesn't join its source to another script's" {
  var first = start(layout())
  first.switch_to([path(1, 1)])
  io.rename("wear", "away")

  var second = start(layout())
  second.switch_to([path(2, 2)])
  _ = take second

  expect first.record_replacement(path(4, 4)) fails io.Error { path: "wear.lock", .. }
  io.remove_tree("wear")
  io.rename("away", "wear")

  Device.commands = []
  expect first.connect([path(3, 2)]) fails io.Error { path: "wear.lock", .. }
  expect first.switch_to([path(3, 2)]) fails io.Error { path: "wear.lock", .. }
  expect Device.commands.all(command => command is not :close(_))
  _ = take first

  var third = start(layout())
  third.switch_to([path(3, 2)])
  expect Device.closed.keys() == [at(3, 2)] and not Device.has_joined_sources
}

test "a script whose folder comes back closes nothing and saves nothing" {
  var switcher = start(layout())
  switcher.switch_to([path(1, 1)])
  io.rename("wear", "away")
  Device.lines = []
  expect switcher.switch_to([path(2, 1)]) fails io.Error { path: "wear.lock", .. }
  expect Device.lines == [open(1, 1)]

  io.rename("away", "wear")
  Device.commands = []
  expect switcher.switch_to([path(2, 1)]) fails io.Error { path: "wear.lock", .. }
  expect Device.commands == [:open_all]
  expect switcher.record_replacement(path(1, 1)) fails io.Error { path: "wear.lock", .. }

  _ = take switcher
  expect start(layout()).wear()[0].closures == 1
}
