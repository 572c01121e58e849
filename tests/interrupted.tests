// A call that's stopped by a deadline or a cancel fails as interrupted, wherever that falls.

import io
import relays { Device, Interrupted, Readback }
import sim
import system { FakeDisk }
import tasks
import ./bench { Call, Stop, answer_time, counts, layout, matrix, path, start_either, stop_after }

with Device, Readback = matrix()
with Fs, Disk, FileInfo, FileControl = FakeDisk.new()

test "a call whose deadline has passed fails as interrupted, and counts nothing" {
  var switcher = start_either()
  switcher.switch_to([path(1, 1)])
  before = switcher.wear()

  Device.lines = []
  expect tasks.limit_waits(0s, () => switcher.connect([path(2, 2)])) fails Interrupted {}
  expect Device.lines.is_empty()

  switcher.switch_to([path(1, 1)])
  wanted = [path(1, 1), path(2, 2)]
  expect tasks.limit_waits(0s, () => switcher.switch_to(wanted)) fails Interrupted {}

  counts = switcher.wear()
  expect counts[1..] == before[1..]
  _ = take switcher
  expect start_either().wear() == counts
}

type Milliseconds = Int where 0 <= it <= 400

test "wherever a stop falls, even in a slow save, the call fails as interrupted" (
  call: Call,
  asks: Bool,
  has_saved: Bool,
  stop: Stop,
  milliseconds: Milliseconds,
) {
  var switcher = start_either(layout(), if asks { some(answer_time) } else { none })
  switcher.switch_to(if has_saved { [path(1, 1)].list() } else { [] })
  wanted = if call is :disconnect { [path(1, 1)].list() } else { [path(2, 2), path(3, 3)].list() }

  sim.set_max_delay(20ms)
  simulate(only: [:slow], () => stop_after(stop, 1ms * milliseconds, () => {
    switcher.make(call, wanted) catch e {
      if tasks.is_canceled() { expect e is Interrupted(_) }
    }
  }))
}

// A run's first save replaces the file, and a stop in its last sync looks like a failing disk.
test "a stop in either sync of a run's first save is an interruption" {
  var switcher = start_either()
  switcher.switch_to([])
  sim.set_max_delay(5ms)
  simulate(only: [:slow], () => stop_after(each(Stop.all), 1ms * each(1..8), () => {
    expect switcher.connect([path(1, 1)]) fails Interrupted {}
  }))
}

test "a disk that fails or times out by itself isn't taken for an interruption" {
  var switcher = start_either(layout(), each(none, some(answer_time)))
  switcher.switch_to([path(1, 1)])
  if each(false, true) { Fs.failing_syncs = 1 } else { Disk.sync_yielding.answer_next(:timed_out) }
  expect switcher.connect([path(2, 2)]) fails io.Error { path: "wear.txt", .. }
}

test "a disk that's full or failing is reported, even if the deadline has passed too" {
  var switcher = start_either()
  switcher.switch_to([path(1, 1)])
  tasks.limit_waits(0s, () => if each(false, true) {
    Fs.free_bytes = 0
    expect switcher.connect([path(2, 2)]) fails io.Error { reason: :full, .. }
  } else {
    Fs.failing_changes = [0]
    expect switcher.connect([path(2, 2)]) fails io.Error { reason: :other, .. }
  })
}
