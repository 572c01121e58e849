// A matrix that's silent, or whose answer can't be understood.

import relays { Device, DeviceError, Interrupted, Readback }
import system { FakeDisk }
import tasks
import ./bench { at, matrix, open, open_all, path, question, settle_time, start_readback }

with Device, Readback = matrix()
with Fs, Disk, FileInfo, FileControl = FakeDisk.new()

// The matrix gets each question, and answers this many of them properly.
type FailsAfter { answers: Int, is_silent: Bool }

FailsAfter is Readback {
  forward end_line, discard_input

  fn ask(edit self) -> Readback.ask {
    @answers -= 1
    Device.is_silent = @answers < 0 and @is_silent
    answer = Readback.ask()
    if @answers < 0 and not @is_silent { :failed(DeviceError { reason: "ERROR" }) } else { answer }
  }
}

test "with no answer nothing more is sent, but a request for nothing still opens every relay" {
  Device.closed = Set.of([at(1, 1)])
  var switcher = start_readback()
  with Readback = FailsAfter { answers: 0, is_silent: each(false, true) } {
    expect switcher.switch_to([path(2, 1)]) fails DeviceError { .. }
    expect Device.lines == [question]

    expect switcher.switch_to([]) fails DeviceError { .. }
    expect Device.lines == [question, question, open_all] and Device.closed.is_empty()
    expect Clock.monotonic() - Device.arrivals[0].time >= settle_time
    expect switcher.connections() is none
  }
}

test "the same goes for the answer after the opens" {
  wanted = each([path(2, 1)].list(), [])
  Device.closed = Set.of([at(1, 1)])
  var switcher = start_readback()
  with Readback = FailsAfter { answers: 1, is_silent: each(false, true) } {
    expect switcher.switch_to(wanted) fails DeviceError { .. }
  }

  expect Device.lines[..3] == [question, open(1, 1), question]
  expect Device.lines[3..] == if wanted.is_empty() { [open_all].list() } else { [] }
  expect switcher.connections() is none
}

test "a reading with no answer moves nothing" {
  Device.is_silent = true
  var switcher = start_readback()
  expect switcher.take_reading() fails DeviceError { .. }
  expect Device.lines == [question]
}

test "a request for nothing sends no more once it has found a weld" {
  (Device.closed, Device.welded) = (Set.of([at(1, 1)]), Set.of([at(1, 1)]))
  var switcher = start_readback()
  expect switcher.switch_to([]) fails relays.WrongRelays { .. }
  expect Device.lines == [question, open(1, 1), question]
}

// README warns against `as_cleanup`, for its time limit, but older scripts use it.
test "a script that's out of time opens every path with no command time, or in as_cleanup" {
  command_time = each(0s, 20ms)
  var switcher = start_readback(command_time: command_time)
  switcher.switch_to([path(1, 1)])
  tasks.limit_waits(0s, () => {
    expect switcher.switch_to([]) fails Interrupted {}
    expect Device.closed.is_empty() == (command_time == 0s)
    as_cleanup(() => switcher.switch_to([]))
  })

  expect Device.closed.is_empty()
}
