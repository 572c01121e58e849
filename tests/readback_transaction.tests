// Transactions with an answer time.

import relays { Connection, Device, DeviceError, Readback, ReadbackSwitcher, WrongRelays }
import system { FakeDisk }
import ./bench {
  at, close, counts, layout, matrix, message_of, open, open_all, path, question, start,
  start_readback,
}

with Device, Readback = matrix()
with Fs, Disk, FileInfo, FileControl = FakeDisk.new()

fn begin_and_commit(edit switcher: ReadbackSwitcher, wanted: [Connection]) {
  switcher.commit(switcher.begin(wanted))
}

test "a rollback returns to what an earlier script left" {
  Device.closed = Set.of([at(1, 1)])
  var switcher = start_readback()
  transaction = switcher.begin([path(2, 1)])
  after_begin = Device.lines
  switcher.roll_back(take transaction)

  expect after_begin == [question, open(1, 1), question]
  expect Device.lines[3..] == [question, close(1, 1), question]
  expect counts(switcher.wear()) == [(path(1, 1), 1, 0)]
}

test "with no answer time, it opens everything and asks nothing" {
  Device.closed = Set.of([at(1, 1)])
  var switcher = start(layout())
  switcher.roll_back(switcher.begin([path(2, 1)]))
  expect Device.lines == [open_all]
}

test "a rollback leaves everything open if the first answer called for that" {
  Device.closed = Set.of([at(1, 1), at(2, 1), at(3, 3)])
  var switcher = start_readback()
  switcher.roll_back(switcher.begin([path(3, 3)]))
  expect Device.lines == [question, open_all, question, question] and switcher.connections() == []
}

test "a commit opens what was closed by hand after begin" {
  Device.closed = Set.of([at(1, 1), at(4, 4)])
  var switcher = start_readback()
  transaction = switcher.begin([path(2, 1), path(4, 4)])
  Device.closed.add(at(3, 1))
  switcher.commit(take transaction)

  expect Device.lines[3..] == [question, open(3, 1), question, close(2, 1), question]
  expect switcher.connections() == [path(2, 1), path(4, 4)] and not Device.has_joined_sources
}

test "a commit waits for a relay that begin found open" {
  Device.link_time = 0s
  var switcher = start_readback(command_time: 0s)
  switcher.switch_to([path(1, 1)])
  Device.reset()
  begin_and_commit(edit switcher, [path(2, 1)])
  expect not Device.has_joined_sources
}

test "begin fails on a weld, and asks nothing for a request that's refused" {
  (Device.closed, Device.welded) = (Set.of([at(1, 1)]), Set.of([at(1, 1)]))
  var switcher = start_readback()
  expect begin_and_commit(edit switcher, [path(1, 5)]) fails :unknown_column("c5")
  expect begin_and_commit(edit switcher, [path(2, 1)]) fails WrongRelays { .. }
  expect Device.lines == [question, open(1, 1), question]
}

test "with no answer, begin only opens everything if it's for no connections" {
  Device.is_silent = true
  var switcher = start_readback()
  expect begin_and_commit(edit switcher, [path(2, 1)]) fails DeviceError { .. }
  expect Device.lines == [question]

  expect begin_and_commit(edit switcher, []) fails DeviceError { .. }
  expect Device.lines == [question, question, open_all]
}

test "nor does it when it has kept no relay, and its second answer doesn't come" {
  Device.is_silent = true
  var switcher = start_readback()
  Readback.ask.answer_next(:closed([at(1, 1)]))
  expect begin_and_commit(edit switcher, [path(2, 1)]) fails DeviceError { .. }
  expect Device.lines == [open(1, 1), question]
}

test "a commit or a rollback to no connections opens everything if there's no answer" {
  commits = each(true, false)
  var switcher = start_readback()
  message = message_of(() => {
    transaction = switcher.begin(if commits { [] } else { [path(1, 1)].list() })
    (Device.closed, Device.is_silent, Device.lines) = (Set.of([at(3, 3)]), true, [])
    if commits { switcher.commit(take transaction) } else { switcher.roll_back(take transaction) }
  })

  expect message == "no answer from the matrix: none came within 100ms"
  expect Device.lines == [question, open_all]
  expect Device.closed.is_empty() and switcher.connections() is none
}
