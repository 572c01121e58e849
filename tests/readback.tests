// Switching with an answer time.

import io
import relays { Device, DeviceError, Readback, WrongRelays }
import system { FakeDisk }
import tasks
import ./bench {
  answer_time, at, close, counts, link_time, matrix, open, open_all, path, question, settle_time,
  start_readback,
}

with Device, Readback = matrix()
with Fs, Disk, FileInfo, FileControl = FakeDisk.new()

test "wanted relays that an earlier script left closed stay closed" {
  Device.closed = Set.of([at(1, 1), at(2, 2)])
  var switcher = start_readback()
  switcher.switch_to([path(1, 1), path(2, 2)])
  expect Device.lines == [question]

  switcher.switch_to([path(1, 1), path(3, 2)])
  expect Device.lines[1..] == [question, open(2, 2), question, close(3, 2), question]
  expect counts(switcher.wear()) == [(path(3, 2), 1, 0)] and not Device.has_joined_sources
  expect switcher.connections() == [path(1, 1), path(3, 2)]
}

test "nothing closes once a relay is found welded, but a request that includes it succeeds" {
  (Device.closed, Device.welded) = (Set.of([at(1, 1)]), Set.of([at(1, 1)]))
  var switcher = start_readback()
  expect switcher.switch_to([path(2, 1), path(3, 3)]) fails WrongRelays {
    wrongly_closed: [at(1, 1)],
    wrongly_open: [],
  }

  expect Device.lines == [question, open(1, 1), question]
  expect counts(switcher.wear()).is_empty() and switcher.connections() is none

  switcher.switch_to([path(1, 1), path(3, 3)])
  expect Device.lines[3..] == [question, close(3, 3), question] and not Device.has_joined_sources
}

test "a switch goes by the matrix after it's been reset and switched by hand" {
  var switcher = start_readback()
  switcher.switch_to([path(1, 1)])
  Device.reset()
  Device.closed.add(at(3, 2))
  Device.lines = []
  expect switcher.take_reading() == [at(3, 2)]
  expect switcher.plan([path(1, 1)])
    == [:send(:open(at(3, 2))), :settle, :send(:close(at(1, 1))), :settle]

  switcher.switch_to([path(1, 1)])
  expect Device.lines[1..] == [question, open(3, 2), question, close(1, 1), question]
  expect counts(switcher.wear()) == [(path(1, 1), 2, 0)]
}

test "two rows on a column, or a relay outside the layout, make it open everything" {
  Device.closed = Set.of(each([at(2, 1), at(1, 1)], [at(1, 1), at(5, 2)]))
  var switcher = start_readback()
  switcher.switch_to([path(1, 1)])
  expect Device.lines == [question, open_all, question, close(1, 1), question]
  expect counts(switcher.wear()) == [(path(1, 1), 1, 0)]
}

test "a wanted relay that stays closed when everything is opened is reported" {
  (Device.closed, Device.welded) = (Set.of([at(1, 1), at(2, 1)]), Set.of([at(1, 1)]))
  var switcher = start_readback()
  expect switcher.switch_to([path(1, 1)]) fails WrongRelays {
    wrongly_closed: [at(1, 1)],
    wrongly_open: [],
  }

  expect switcher.switch_to([path(1, 1)]) succeeds
  expect Device.lines == [question, open_all, question, question]
}

test "a wrong answer stops the call, and the error names every wrong relay" {
  Device.closed = Set.of([at(1, 1), at(2, 2)])
  var switcher = start_readback()
  Readback.ask.answer_next(:closed([at(1, 1), at(2, 2)]))
  Readback.ask.answer_next(:closed([at(9, 9), at(4, 3)]))
  switcher.switch_to([path(1, 1), path(3, 2)]) catch error {
    expect "{error}"
      == "row 4, column 3 is wrongly closed; row 9, column 9 is wrongly closed; "
        + "row 1, column 1 is wrongly open"
  }

  expect Device.commands == [:open(at(2, 2))] and switcher.connections() is none
}

test "a plan lists its opens in the order of the last switch, or of a later answer" {
  Device.closed = Set.of([at(2, 2)])
  var switcher = start_readback()
  switcher.switch_to([path(1, 1), path(2, 2)])
  expect switcher.plan([]) == [:send(:open(at(1, 1))), :send(:open(at(2, 2))), :settle]

  // The matrix lists r2:c2 first, and a connect goes by its answer.
  switcher.connect([path(3, 3), path(2, 2)])
  expect switcher.plan([])[..3]
    == [:send(:open(at(2, 2))), :send(:open(at(1, 1))), :send(:open(at(3, 3)))]
}

test "a call goes on as soon as an answer is in" {
  var switcher = start_readback()
  switcher.switch_to([path(1, 1)])
  if each(false, true) { Device.closed.add(at(3, 1)) }

  // There are three questions and two commands.
  began = Clock.monotonic()
  switcher.switch_to([path(2, 1)])
  expect Clock.monotonic() - began == link_time * 5 + settle_time * 2

  switcher.switch_to([path(2, 1)])
  expect Clock.monotonic() - began == link_time * 6 + settle_time * 2
}

test "a relay that's unexpectedly found open settles before a close, whichever call found it" {
  var switcher = start_readback(command_time: 0s)
  Device.link_time = 0s
  switcher.switch_to([path(1, 1)])
  Device.reset()
  began = Clock.monotonic()
  match each(0..3) {
    0 => {}
    1 => _ = switcher.take_reading()
    else => switcher.switch_to([])
  }

  expect Clock.monotonic() == began
  switcher.switch_to([path(2, 1)])
  expect not Device.has_joined_sources and Clock.monotonic() - began == settle_time * 2

  switcher.switch_to([path(2, 1), path(2, 2)])
  expect Clock.monotonic() - began == settle_time * 3
}

test "so does one that lets go just as the call after a failure asks" {
  var switcher = start_readback(command_time: 0s)
  Device.link_time = 0s
  if each(false, true) {
    (Device.closed, Device.welded) = (Set.of([at(1, 1)]), Set.of([at(1, 1)]))
    expect switcher.switch_to([path(2, 1)]) fails WrongRelays { .. }
  } else {
    Readback.ask.answer_next(:closed([]))
    Readback.ask.answer_next(:timed_out)
    expect switcher.switch_to([path(1, 1)]) fails DeviceError { .. }
  }

  Device.welded = Set()
  _ = tasks.all(
    () => switcher.switch_to([path(2, 1)]),
    () => {
      _ = tasks.sleep(answer_time - 1ms)
      Device.reset()
    },
  )

  expect Device.closed.keys() == [at(2, 1)] and not Device.has_joined_sources
}

test "wanted relays stay closed after a failed write" {
  var switcher = start_readback()
  switcher.switch_to([path(1, 1), path(2, 2)])
  Device.writes_before_failure = 1
  expect switcher.switch_to([path(1, 1), path(3, 2)]) fails DeviceError { .. }
  expect switcher.connections() is none

  (Device.writes_before_failure, Device.lines) = (none, [])
  switcher.switch_to([path(1, 1), path(3, 2)])
  expect Device.lines == [question, open(2, 2), question, close(3, 2), question]
}

test "a refused request asks nothing" {
  var switcher = start_readback()
  switcher.switch_to([path(1, 1)])
  Device.lines = []
  expect switcher.switch_to([path(1, 2), path(2, 2)]) fails :two_sources(_, _)
  expect switcher.switch_to([path(5, 1)]) fails :unknown_row("r5")
  expect Device.lines.is_empty() and switcher.connections() == [path(1, 1)]
}

test "a script whose lock was removed still opens its relays, but no switch succeeds" {
  var switcher = start_readback()
  switcher.switch_to([path(1, 1)])
  io.remove("wear/wear.lock")
  expect switcher.switch_to([path(1, 1)]) fails io.Error { reason: :missing, .. }
  expect switcher.switch_to([path(2, 1)]) fails io.Error { reason: :missing, .. }
  expect Device.closed.is_empty() and switcher.connections() is none
}
