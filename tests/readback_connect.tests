// Connecting and disconnecting with an answer time.

import relays { Device, Readback, WrongRelays }
import system { FakeDisk }
import ./bench { at }
import ./readback_bench { close, counts, matrix, path, question, settle_time, start }

with Device, Readback = matrix()
with Fs, Disk, FileInfo, FileControl = FakeDisk.new()

test "connect is refused if the answer has another row on one of its columns" {
  Device.closed = Set.of([at(1, 1)])
  var switcher = start()
  expect switcher.connect([path(3, 3), path(2, 1)]) fails :two_sources(path(1, 1), path(2, 1))
  expect Device.lines == [question] and switcher.connections() == [path(1, 1)]

  switcher.connect([path(3, 3)])
  expect Device.lines[1..] == [question, close(3, 3), question]
  expect switcher.connections() == [path(1, 1), path(3, 3)]
}

test "connect closes nothing while two rows are on any column" {
  Device.closed = Set.of([at(1, 1), at(2, 1)])
  var switcher = start()
  wanted = each(path(1, 1), path(1, 2), path(3, 3))
  expect switcher.connect([wanted]) fails :two_sources(path(1, 1), path(2, 1))
  switcher.connect([])
  expect Device.lines == [question, question] and switcher.connections() is none
}

test "a relay outside the layout is left alone, and still takes up its column" {
  Device.closed = Set.of([at(5, 1), at(1, 5)])
  var switcher = start()
  switcher.connect([path(2, 1)]) catch error {
    expect "{error}" == "unnamed row 5 and r2 can't both be connected to c1"
  }

  switcher.connect([path(2, 2)])
  expect Device.lines == [question, question, close(2, 2), question]
  expect switcher.connections() is none
}

test "connect reports any other relay that has moved, and takes back a dead one's count" {
  var switcher = start()
  Readback.ask.answer_next(:closed([at(1, 1)]))
  Readback.ask.answer_next(:closed([at(2, 2), at(4, 4)]))
  expect switcher.connect([path(2, 2), path(3, 3)]) fails WrongRelays {
    wrongly_closed: [at(4, 4)],
    wrongly_open: [at(1, 1), at(3, 3)],
  }

  expect counts(switcher) == [(path(2, 2), 1, 0)] and switcher.connections() is none
}

test "a relay that's unexpectedly found open settles before connect closes another" {
  var switcher = start(command_time: 0s)
  Device.link_time = 0s
  switcher.connect([path(1, 1)])
  Device.reset()
  began = Clock.monotonic()
  switcher.connect([path(2, 1)])
  expect not Device.has_joined_sources and Clock.monotonic() - began == settle_time * 2
}
