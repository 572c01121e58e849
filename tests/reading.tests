// Taking a reading alone, and how long a question waits.

import io
import relays { Device, DeviceError, Interrupted, Readback, ReadbackSwitcher }
import system { FakeDisk }
import tasks
import ./bench { answer_time, at, link_time, matrix, path, question, start_readback }

with Device, Readback = matrix()
with Fs, Disk, FileInfo, FileControl = FakeDisk.new()

fn time_to_read(edit switcher: ReadbackSwitcher) -> Duration {
  began = Clock.monotonic()
  _ = switcher.take_reading()
  Clock.monotonic() - began
}

test "a reading moves and counts nothing, and the connections and the plan go by it" {
  Device.closed = Set.of([at(1, 3), at(3, 2)])
  var switcher = start_readback()
  expect switcher.connections() is none and Device.lines.is_empty()

  expect switcher.take_reading() == [at(3, 2), at(1, 3)]
  expect switcher.connections() == [path(3, 2), path(1, 3)]
  expect switcher.plan([path(1, 3)]) == [:send(:open(at(3, 2))), :settle]
  expect Device.lines == [question]
  expect switcher.wear().all(wear => wear.closures == 0 and wear.unconfirmed == 0)
}

test "two rows on a column, or a relay outside the layout, leave the connections unknown" {
  other = each(at(2, 1), at(5, 2), at(2, 5), at(0, 2))
  var switcher = start_readback()
  _ = switcher.take_reading()
  Device.closed = Set.of([other, at(1, 1)])
  expect switcher.take_reading() == [at(1, 1), other]
  expect switcher.connections() is none and switcher.plan([]) == [:send(:open_all), :settle]
}

test "a relay that's listed twice counts once" {
  var switcher = start_readback()
  Readback.ask.answer_next(:closed([at(1, 1), at(1, 1)]))
  expect switcher.take_reading() == [at(1, 1)] and switcher.connections() == [path(1, 1)]
}

test "only the first question after a restart or a failure waits for the matrix to be at rest" {
  (time, rest) = each((100ms, 100ms), (25ms, 50ms))
  var switcher = start_readback(time)
  expect time_to_read(edit switcher) == rest + link_time
  expect time_to_read(edit switcher) == link_time

  Readback.ask.answer_next(:failed(DeviceError { reason: "it was garbled" }))
  expect switcher.take_reading() fails DeviceError { .. }
  expect switcher.connections() is none
  expect time_to_read(edit switcher) == rest + link_time
  expect Readback.end_line.calls.size == 2
}

test "an answer may take the whole answer time, and no longer" {
  var switcher = start_readback()
  Device.answer_delay = answer_time - link_time
  expect switcher.take_reading() == []

  Device.answer_delay += 1ms
  _ = switcher.take_reading() catch error {
    expect "{error}" == "no answer from the matrix: none came within 100ms"
    return
  }

  panic("a late answer was taken")
}

// A protocol of the script's own, whose answer holds up the whole program.
type Blocking {}

Blocking is Readback {
  forward end_line, discard_input

  fn ask(self) -> Readback.ask {
    Timer.block_core(150ms)
    :closed([])
  }
}

test "an answer is late even if its provider couldn't be stopped" {
  var switcher = start_readback()
  with Readback = Blocking {} { expect switcher.take_reading() fails DeviceError { .. } }
}

test "a matrix that never stops talking isn't asked" {
  var switcher = start_readback()
  Readback.discard_input.answer_next(:timed_out)
  _ = switcher.take_reading() catch error {
    expect error is DeviceError(_) and "{error}" == "no answer from the matrix: it kept on talking"
    expect Device.lines.is_empty()
    return
  }

  panic("the reading succeeded")
}

test "a script's own deadline isn't blamed on the matrix" {
  var switcher = start_readback()
  expect tasks.limit_waits(
    each(0s, 50ms, 110ms),
    () => switcher.take_reading(),
  ) fails Interrupted {}
}

test "a script that has lost its lock to another asks nothing" {
  var first = start_readback()
  if each(false, true) { _ = first.take_reading() }
  io.remove("wear/wear.lock")
  _ = start_readback()
  Device.lines = []
  expect first.take_reading() fails io.Error { reason: :changed, .. }
  expect Device.lines.is_empty()
}
