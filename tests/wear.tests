import file_details
import io
import relays { Connection, Device, DeviceError, Interrupted, Layout, Switcher, Wear }
import system { FakeDisk }
import tasks
import ./bench { at, counts, matrix, message_of, path, settle_time, start, start_timed }

with Device = matrix(link: 0s)
with Fs, Disk, FileInfo, FileControl = FakeDisk.new()

fn cycle(edit switcher: Switcher, connection: Connection, times: Int) {
  for _ in 0..times {
    switcher.switch_to([connection])
    switcher.switch_to([])
  }
}

fn near(switcher: Switcher, percent: relays.Percent) -> List<Connection> {
  switcher.near_rated_life(percent).map(wear => wear.connection)
}

test "only a relay that closes is counted" {
  var switcher = start()
  switcher.switch_to([path(1, 2)])
  switcher.switch_to([path(1, 2), path(2, 1)])
  switcher.switch_to([path(1, 2)])
  switcher.switch_to([path(1, 2), path(2, 1)])
  expect counts(switcher.wear()) == [(path(1, 2), 1, 0), (path(2, 1), 2, 0)]
  expect switcher.wear_of(path(2, 1))
    == Wear { connection: path(2, 1), relay: at(2, 1), closures: 2, unconfirmed: 0 }
  expect switcher.wear_of(path(1, 9)) fails :unknown_column("c9")
}

test "relays near their rated life are listed, most worn first" {
  (nine, eight, twelve) = (path(1, 1), path(1, 2), path(3, 1))
  var switcher = start()
  cycle(edit switcher, nine, 9)
  cycle(edit switcher, eight, 8)
  cycle(edit switcher, twelve, 12)
  expect switcher.near_rated_life().map(wear => wear.connection) == [twelve, nine]
  expect near(switcher, 80) == [twelve, nine, eight] and near(switcher, 81) == [twelve, nine]
  expect near(switcher, 120) == [twelve] and near(switcher, Int.max_value()).is_empty()
  expect near(switcher, 0)[3..6] == [path(1, 3), path(1, 4), path(2, 1)]
}

test "a close that fails is unconfirmed, and counts toward the rated life" {
  var switcher = start()
  cycle(edit switcher, path(1, 1), 8)
  Device.writes_before_failure = 0
  expect switcher.switch_to([path(1, 1), path(1, 2)]) fails DeviceError { .. }
  expect switcher.near_rated_life()
    == [Wear { connection: path(1, 1), relay: at(1, 1), closures: 8, unconfirmed: 1 }]
  expect switcher.wear_of(path(1, 2)).unconfirmed == 0
}

test "relays rated for millions are ranked by the most that they may have closed" {
  // A lab's file is spelled out, with checksums from zlib.
  Fs.write_file(
    "wear/wear.txt",
    """
      relay wear 1: row column closures unconfirmed checksum
      1 1 8999999 0 c3030569
      1 2 9000001 0 9e490458
      1 3 8999998 5 eac72210
      journal

      """,
  )

  long_lived = Layout(["r1"], ["c1", "c2", "c3"], settle_time, rated_life: 10_000_000)
  var switcher = start(long_lived)
  expect near(switcher, 90) == [path(1, 3), path(1, 2)]

  switcher.switch_to([path(1, 1)])
  _ = take switcher
  worn = start(long_lived).near_rated_life()
  expect worn.map(wear => wear.closures) == [8_999_998, 9_000_001, 9_000_000]
}

test "counts follow a relay's place, and survive a script that describes less of the matrix" {
  var first = start()
  first.switch_to([path(1, 1), path(3, 3)])
  _ = take first

  var second = start(Layout(["a"], ["x"], settle_time, 10))
  second.switch_to([Connection { row: "a", column: "x" }])
  _ = take second

  expect counts(start().wear()) == [(path(1, 1), 2, 0), (path(3, 3), 1, 0)]
}

test "a relay that's been replaced starts from zero, once that's saved" {
  var switcher = start()
  cycle(edit switcher, path(1, 1), 9)
  cycle(edit switcher, path(1, 2), 2)

  Fs.failing_syncs = 1
  expect switcher.record_replacement(path(1, 1)) fails io.Error { .. }
  expect switcher.wear_of(path(1, 1)).closures == 9

  switcher.record_replacement(path(1, 1))
  _ = take switcher
  Disk.restart(0)
  expect start().wear()[..2].map(wear => wear.closures) == [0, 2]
}

test "a replacement is refused for an unknown name, and leaves its relay connected" {
  var switcher = start_timed()
  switcher.switch_to([path(1, 1)])
  expect message_of(() => switcher.record_replacement(path(9, 1))) == "no row is named r9"
  expect message_of(() => switcher.record_replacement(path(1, 9))) == "no column is named c9"
  expect counts(switcher.wear()) == [(path(1, 1), 1, 0)]

  Device.lines = []
  switcher.record_replacement(path(1, 1))
  expect switcher.connections() == [path(1, 1)]
  switcher.switch_to([path(1, 1)])
  expect Device.lines.is_empty() and counts(switcher.wear()).is_empty()
}

test "a call that ran out of time has changed no count after a restart" {
  var switcher = start()
  switcher.switch_to([path(1, 1)])
  before = switcher.wear()

  tasks.limit_waits(0s, () => if each(false, true) {
    expect switcher.record_replacement(path(1, 1)) fails io.Error { reason: :canceled, .. }
  } else {
    expect switcher.switch_to([path(1, 1), path(1, 2)]) fails Interrupted {}
  })

  _ = take switcher
  expect Device.closed.keys() == [at(1, 1)] and start().wear() == before
}

test "a wear file that's a symbolic link is refused, broken or not, and left as it is" {
  var switcher = start()
  cycle(edit switcher, path(1, 1), 10)
  _ = take switcher
  io.rename("wear/wear.txt", "wear/real.txt")
  file_details.make_symlink("real.txt", "wear/wear.txt")
  if each(true, false) { io.rename("wear/real.txt", "wear/moved.txt") }

  expect start() fails io.Error { path: "wear.txt", reason: :link, .. }
  expect file_details.link_target("wear/wear.txt") == "real.txt".bytes
}

test "a link is refused wherever it leads" {
  _ = start()
  Fs.write_file("outside.txt", "")
  file_details.make_symlink(each("../outside.txt", "/gone", ".", "wear.txt"), "wear/wear.txt")
  expect start() fails io.Error { path: "wear.txt", reason: :link, .. }
}

test "the wear folder may be a symbolic link, but not a broken one" {
  var first = start()
  cycle(edit first, path(1, 1), 2)
  _ = take first
  io.rename("wear", "moved")
  file_details.make_symlink("real", "wear")
  expect start() fails io.Error { .. }

  io.rename("moved", "real")
  var second = start()
  expect second.wear_of(path(1, 1)).closures == 2
  second.switch_to([path(1, 1)])
  _ = take second
  expect start().wear_of(path(1, 1)).closures == 3
}

test "a lock that's a symbolic link is refused, broken or not, and left as it is" {
  is_broken = each(false, true)
  io.make_folders("wear")
  if not is_broken { io.save("wear/real.lock", "") }
  file_details.make_symlink("real.lock", "wear/wear.lock")

  expect start() fails io.Error { path: "wear.lock", reason: :link, .. }
  expect file_details.link_target("wear/wear.lock") == "real.lock".bytes
  expect io.exists("wear/real.lock") == not is_broken
}
