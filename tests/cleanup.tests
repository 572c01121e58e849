// The recommended way to open every relay after a deadline or a cancel.

import relays { Device, DeviceError, Interrupted, Layout, Readback }
import system { FakeDisk }
import tasks
import ./either_bench { Either, start }
import ./readback_bench { layout, link_time, matrix, path, settle_time }

with Device, Readback = matrix()
with Fs, Disk, FileInfo, FileControl = FakeDisk.new()

fn clean_up(edit switcher: Either) { as_cleanup(() => switcher.switch_to([])) }

type Stop = deadline | cancel

fn stop_after<E>(stop: Stop, time: Duration, work: fn() fails E) fails E {
  match stop {
    :deadline => tasks.limit_waits(time, work)
    :cancel => tasks.cancel_when(work, () => { _ = tasks.sleep(time) })
  }
}

test "the cleanup outlasts a long answer time" {
  var switcher = start(layout(), 5s)
  switcher.switch_to([path(1, 1)])
  tasks.limit_waits(10ms, () => {
    expect switcher.connect([path(2, 2)]) fails Interrupted {}
    clean_up(edit switcher)
  })

  expect Device.closed.is_empty()
}

test "the cleanup opens every relay of a silent matrix" {
  var switcher = start(layout(), 3s)
  switcher.switch_to([path(1, 1)])
  Device.is_silent = true
  tasks.limit_waits(1s, () => {
    expect switcher.connect([path(2, 2)]) fails Interrupted {}
    expect clean_up(edit switcher) fails DeviceError { .. }
  })

  expect Device.closed.is_empty()
}

test "the cleanup opens 256 relays" {
  columns = List.filled_by(256, index => "c{index + 1}")
  wide = Layout(layout().rows, columns, settle_time, 1000, link_time)
  var switcher = start(wide, each(none, some(2s)))
  switcher.switch_to(List.filled_by(256, index => path(1, index + 1)))
  stop_after(each(Stop.all), 10ms, () => {
    expect tasks.sleep(1s) is not :woke
    clean_up(edit switcher)
  })

  expect Device.closed.is_empty()
}
