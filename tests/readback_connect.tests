// Connecting and disconnecting with an answer time.

import relays { Device, DeviceError, Interrupted, Readback, WrongRelays }
import system { FakeDisk }
import tasks
import ./bench {
  at, close, counts, matrix, message_of, open, path, question, settle_time, start_readback,
}

with Device, Readback = matrix()
with Fs, Disk, FileInfo, FileControl = FakeDisk.new()

test "the others are those in the answer, even in a new script" {
  Device.closed = Set.of([at(1, 1)])
  var switcher = start_readback()
  switcher.connect([path(2, 2)])
  expect Device.lines == [question, close(2, 2), question]

  Device.closed.add(at(3, 3))
  switcher.disconnect([path(2, 2)])
  expect Device.lines[3..] == [question, open(2, 2), question]
  expect switcher.connections() == [path(1, 1), path(3, 3)]

  switcher.connect([path(3, 3)])
  expect Device.lines[6..] == [question] and counts(switcher.wear()) == [(path(2, 2), 1, 0)]
}

test "disconnect reports a weld, and connect a dead relay" {
  (Device.closed, Device.welded) = (Set.of([at(1, 1)]), Set.of([at(1, 1)]))
  Device.dead = Set.of([at(2, 2)])
  var switcher = start_readback()
  expect switcher.disconnect([path(1, 1)]) fails WrongRelays {
    wrongly_closed: [at(1, 1)],
    wrongly_open: [],
  }

  expect Device.lines == [question, open(1, 1), question] and switcher.connections() is none

  expect switcher.connect([path(2, 2)]) fails WrongRelays {
    wrongly_closed: [],
    wrongly_open: [at(2, 2)],
  }

  expect Device.lines[3..] == [question, close(2, 2), question]
    and counts(switcher.wear()).is_empty()
}

test "with no answer neither call sends anything more, even for an empty list" {
  (Device.closed, Device.is_silent) = (Set.of([at(1, 1)]), true)
  var switcher = start_readback()
  expect switcher.disconnect([path(1, 1)]) fails DeviceError { .. }
  expect switcher.disconnect([]) fails DeviceError { .. }
  expect switcher.connect([]) fails DeviceError { .. }
  expect Device.lines == [question, question, question]
}

test "nor does a disconnect of the last relay, if its second answer doesn't come" {
  Device.is_silent = true
  var switcher = start_readback()
  Readback.ask.answer_next(:closed([at(1, 1)]))
  expect switcher.disconnect([path(1, 1)]) fails DeviceError { .. }
  expect Device.lines == [open(1, 1), question] and switcher.connections() is none
}

test "a list that's refused by itself asks nothing" {
  var switcher = start_readback()
  expect switcher.connect([path(1, 1), path(2, 1)]) fails :two_sources(_, _)
  expect switcher.connect([path(9, 1)]) fails :unknown_row("r9")
  expect switcher.disconnect([path(1, 1), path(1, 9)]) fails :unknown_column("c9")
  expect Device.lines.is_empty()
}

test "disconnect can take rows off a column one at a time, without opening everything" {
  Device.closed = Set.of([at(1, 1), at(2, 1), at(3, 1), at(4, 4)])
  var switcher = start_readback()
  switcher.disconnect([path(1, 1), path(4, 1)])
  expect Device.lines == [question, open(1, 1), question] and switcher.connections() is none

  switcher.disconnect([path(2, 1)])
  expect switcher.connections() == [path(3, 1), path(4, 4)]
}

test "connect is refused if the answer has another row on one of its columns" {
  Device.closed = Set.of([at(1, 1)])
  var switcher = start_readback()
  expect switcher.connect([path(3, 3), path(2, 1)]) fails :two_sources(path(1, 1), path(2, 1))
  expect Device.lines == [question] and switcher.connections() == [path(1, 1)]

  switcher.connect([path(3, 3)])
  expect Device.lines[1..] == [question, close(3, 3), question]
  expect switcher.connections() == [path(1, 1), path(3, 3)]
}

test "connect closes nothing while two rows are on any column" {
  Device.closed = Set.of([at(1, 1), at(2, 1)])
  var switcher = start_readback()
  wanted = each(path(1, 1), path(1, 2), path(3, 3))
  expect switcher.connect([wanted]) fails :two_sources(path(1, 1), path(2, 1))
  switcher.connect([])
  expect Device.lines == [question, question] and switcher.connections() is none
}

test "a relay outside the layout is left alone, and still takes up its column" {
  Device.closed = Set.of([at(5, 1), at(1, 5)])
  var switcher = start_readback()
  switcher.connect([path(2, 1)]) catch error {
    expect "{error}" == "unnamed row 5 and r2 can't both be connected to c1"
  }

  switcher.connect([path(2, 2)])
  expect Device.lines == [question, question, close(2, 2), question]
  expect switcher.connections() is none
}

test "connect is refused if two rows are on a column outside the layout" {
  Device.closed = Set.of([at(1, 5), at(2, 5)])
  var switcher = start_readback()
  expect message_of(() => switcher.connect([path(3, 3)]))
    == "r1 and r2 can't both be connected to unnamed column 5"
  expect Device.lines == [question]
}

test "connect reports any other relay that has moved, and takes back a dead one's count" {
  var switcher = start_readback()
  Readback.ask.answer_next(:closed([at(1, 1)]))
  Readback.ask.answer_next(:closed([at(2, 2), at(4, 4)]))
  expect switcher.connect([path(2, 2), path(3, 3)]) fails WrongRelays {
    wrongly_closed: [at(4, 4)],
    wrongly_open: [at(1, 1), at(3, 3)],
  }

  expect counts(switcher.wear()) == [(path(2, 2), 1, 0)] and switcher.connections() is none
}

test "a relay that's unexpectedly found open settles before connect closes another" {
  var switcher = start_readback(command_time: 0s)
  Device.link_time = 0s
  switcher.connect([path(1, 1)])
  Device.reset()
  began = Clock.monotonic()
  switcher.connect([path(2, 1)])
  expect not Device.has_joined_sources and Clock.monotonic() - began == settle_time * 2
}

test "so does one that a failed connect closed, if it's reset just before the next question" {
  var switcher = start_readback(command_time: 0s)
  (Device.link_time, Device.is_silent) = (0s, true)
  Readback.ask.answer_next(:closed([]))
  expect switcher.connect([path(1, 1)]) fails DeviceError { .. }
  expect Device.commands == [:close(at(1, 1))]

  Device.is_silent = false
  reset_at = Clock.monotonic() + 99ms
  _ = tasks.all(
    () => switcher.connect([path(2, 1)]),
    () => {
      _ = tasks.sleep(99ms)
      Device.reset()
    },
  )

  expect Device.commands[1..] == [:close(at(2, 1))] and not Device.has_joined_sources
  expect Device.arrivals[1].time - reset_at >= settle_time
}

test "such a relay also settles before a disconnect of it returns, and holds up no other" {
  var switcher = start_readback(command_time: 0s)
  Device.link_time = 0s
  switcher.connect([path(1, 1)])
  Device.reset()
  began = Clock.monotonic()
  if each(false, true) { switcher.disconnect([path(2, 2)]) }
  expect Clock.monotonic() == began

  switcher.disconnect([path(1, 1)])
  expect Clock.monotonic() - began == settle_time

  switcher.disconnect([path(1, 1)])
  expect Clock.monotonic() - began == settle_time and Device.commands == [:close(at(1, 1))]
}

test "a disconnect that runs out of time in that wait leaves the connections unknown" {
  var switcher = start_readback(command_time: 0s)
  Device.link_time = 0s
  switcher.connect([path(1, 1)])
  Device.reset()
  expect tasks.limit_waits(10ms, () => switcher.disconnect([path(1, 1)])) fails Interrupted {}
  expect switcher.connections() is none
}
