// The recommended way to open every relay after a deadline or a cancel.

import file_details
import io
import relays { Device, DeviceError, Interrupted, Readback }
import sim
import system { FakeDisk }
import tasks
import ./bench { Call, Either, Stop, layout, matrix, open_all, path, start_either, stop_after }

with Device, Readback = matrix()
with Fs, Disk, FileInfo, FileControl = FakeDisk.new()

// This is README's `clean_up`.
fn clean_up(edit switcher: Either) { tasks.uncanceled(forever, () => switcher.switch_to([])) }

test "the cleanup outlasts a long answer time" {
  var switcher = start_either(layout(), 5s)
  switcher.switch_to([path(1, 1)])
  tasks.limit_waits(10ms, () => {
    expect switcher.connect([path(2, 2)]) fails Interrupted {}
    clean_up(edit switcher)
  })

  expect Device.closed.is_empty()
}

test "the cleanup opens every relay of a silent matrix" {
  var switcher = start_either(layout(), 3s)
  switcher.switch_to([path(1, 1)])
  Device.is_silent = true
  tasks.limit_waits(1s, () => {
    expect switcher.connect([path(2, 2)]) fails Interrupted {}
    expect clean_up(edit switcher) fails DeviceError { .. }
  })

  expect Device.closed.is_empty()
}

test "the cleanup opens 256 relays" {
  var switcher = start_either(layout(columns: 256), each(none, some(2s)))
  switcher.switch_to(List.filled_by(256, index => path(1, index + 1)))
  stop_after(each(Stop.all), 10ms, () => {
    expect tasks.sleep(1s) is not :woke
    clean_up(edit switcher)
  })

  expect Device.closed.is_empty()
}

test "the cleanup sends nothing while a symbolic link has taken the lock's place" {
  var switcher = start_either()
  switcher.switch_to([path(1, 1)])
  io.rename("wear/wear.lock", "wear/real.lock")
  file_details.make_symlink("real.lock", "wear/wear.lock")
  Device.lines = []
  expect clean_up(edit switcher) fails io.Error { path: "wear.lock", .. }
  expect Device.lines.is_empty()

  io.remove("wear/wear.lock")
  expect clean_up(edit switcher) fails io.Error { path: "wear.lock", .. }
  expect Device.lines == [open_all]
}

type Columns = Int where 1 <= it <= 12
type Percent = Int where 0 <= it <= 100
type Scale = Int where 0 <= it <= 16  // A time of 2 to this power, in ms, so up to a minute.

data Bench { columns: Columns, settle: Scale, command: Scale?, answer: Scale? }

fn time_of(scale: Scale) -> Duration { 1ms * 2.pow(scale) }

test "wherever a stop falls, and however slow or silent the matrix is, the cleanup opens all" (
  bench: Bench,
  call: Call,
  stop: Stop,
  stop_scale: Scale?,
  silence_scale: Scale?,
  answer_percent: Percent,
) {
  sim.set_max_delay(0ms)
  settle = time_of(bench.settle)
  command_time = bench.command.map(scale => time_of(scale)) else 0s
  answer = bench.answer.map(scale => command_time + time_of(scale))
  Device.link_time = command_time
  Device.answer_delay = ((answer else command_time) - command_time) * answer_percent / 100

  var switcher = start_either(layout(command_time, 4, bench.columns, settle), answer)
  switcher.switch_to(List.filled_by(bench.columns, index => path(1, index + 1)))
  switcher.make(:disconnect, [path(1, 1)])

  tasks.cancel_when(
    () => stop_after(stop, stop_scale.map(scale => time_of(scale)) else 0s, () => {
      // A call that ends in time leaves the stop to fall in the cleanup.
      wanted = if call is :disconnect { path(1, bench.columns) } else { path(2, 1) }
      switcher.make(call, [wanted]) catch _ {}
      began = Clock.monotonic()
      clean_up(edit switcher) catch e { expect Device.is_silent and e is DeviceError(_) }

      // This is README's time, with 5 ms in place of its 6 s.
      expect Clock.monotonic() - began
        <= (answer else 0s) * 5 + settle * 3 + (command_time + 1ms) * (bench.columns + 3) + 5ms
    }),
    () => {
      if silence_scale is some(scale) and tasks.sleep(time_of(scale)) is :woke {
        Device.is_silent = true
      }

      _ = tasks.sleep(forever)
    },
  )

  expect Device.closed.is_empty()
  expect Device.arrivals.all(arrival => Clock.monotonic() - arrival.time >= settle)
}
