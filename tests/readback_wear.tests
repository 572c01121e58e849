// What's counted when the matrix says whether a close worked.

import relays {
  Connection, Device, DeviceError, Interrupted, Readback, ReadbackSwitcher, WrongRelays,
}
import system { FakeDisk }
import tasks
import ./bench { at, close, counts, matrix, path, question, start_readback }

with Device, Readback = matrix()
with Fs, Disk, FileInfo, FileControl = FakeDisk.new()

// The counts have to be the same after a power cut and a restart.
fn expect_counts(take switcher: ReadbackSwitcher, expected: [(Connection, Int, Int)]) {
  expect counts(switcher.wear()) == expected
  _ = take switcher
  Disk.restart(0)
  expect counts(start_readback().wear()) == expected
}

test "a dead relay is reported, and its close isn't counted" {
  Device.dead = Set.of([at(2, 2)])
  var switcher = start_readback()
  expect switcher.switch_to([path(1, 1), path(2, 2)]) fails WrongRelays {
    wrongly_closed: [],
    wrongly_open: [at(2, 2)],
  }

  expect Device.lines == [question, close(1, 1), close(2, 2), question]
  expect Device.closed.keys() == [at(1, 1)]
  expect_counts(switcher, [(path(1, 1), 1, 0)])
}

test "a relay that dies keeps its earlier counts" {
  var switcher = start_readback()
  switcher.switch_to([path(1, 1)])
  switcher.switch_to([])
  Device.writes_before_failure = 1
  expect switcher.switch_to([path(1, 1)]) fails DeviceError { .. }

  (Device.writes_before_failure, Device.dead) = (none, Set.of([at(1, 1)]))
  expect switcher.switch_to([path(1, 1)]) fails WrongRelays { .. }
  expect_counts(switcher, [(path(1, 1), 1, 1)])
}

test "a relay that wasn't closed by this call keeps its count when it's found open" {
  var switcher = start_readback()
  switcher.switch_to([path(1, 1)])
  Readback.ask.answer_next(:closed([at(1, 1)]))
  Readback.ask.answer_next(:closed([at(2, 2)]))
  expect switcher.switch_to([path(1, 1), path(2, 2)]) fails WrongRelays {
    wrongly_closed: [],
    wrongly_open: [at(1, 1)],
  }

  expect_counts(switcher, [(path(1, 1), 1, 0), (path(2, 2), 1, 0)])
}

test "if the answer after a close never comes, the close is counted" {
  Device.dead = Set.of([at(1, 1)])
  var switcher = start_readback()
  if each(false, true) {
    Readback.ask.answer_next(:closed([]))
    Device.is_silent = true
    expect switcher.switch_to([path(1, 1)]) fails DeviceError { .. }
  } else {
    expect tasks.limit_waits(180ms, () => switcher.switch_to([path(1, 1)])) fails Interrupted {}
  }

  expect Device.lines.last() == question and Device.commands == [:close(at(1, 1))]
  expect_counts(switcher, [(path(1, 1), 1, 0)])
}

test "finding a relay closed counts nothing, and leaves its unconfirmed closure" {
  var switcher = start_readback()
  Device.writes_before_failure = 1
  expect switcher.switch_to([path(1, 1)]) fails DeviceError { .. }

  (Device.writes_before_failure, Device.closed) = (none, Set.of([at(1, 1)]))
  switcher.switch_to([path(1, 1)])
  expect_counts(switcher, [(path(1, 1), 0, 1)])
}

// The disk fills up just as the closes have been sent.
type FillsTheDisk {}

FillsTheDisk is Readback {
  forward end_line, discard_input

  fn ask(self) -> Readback.ask {
    if not Device.commands.is_empty() { Fs.free_bytes = 0 }
    Readback.ask()
  }
}

test "dead relays are reported on a full disk, and the next write saves their counts" {
  Device.dead = Set.of([at(1, 1), at(2, 2)])
  var switcher = start_readback()
  with Readback = FillsTheDisk {} {
    expect switcher.switch_to([path(1, 1), path(2, 2)]) fails WrongRelays {
      wrongly_closed: [],
      wrongly_open: [at(1, 1), at(2, 2)],
    }
  }

  Fs.free_bytes = 1_000_000
  switcher.switch_to([path(3, 3)])
  expect_counts(switcher, [(path(3, 3), 1, 0)])
}

test "the counts of a relay can be read, ranked and started again" {
  var switcher = start_readback()
  switcher.switch_to([path(1, 1), path(2, 2)])
  switcher.record_replacement(path(1, 1))
  expect switcher.near_rated_life(0)[0] == switcher.wear_of(path(2, 2))
  expect switcher.near_rated_life().is_empty()
  expect_counts(switcher, [(path(2, 2), 1, 0)])
}
