import file_changes
import system { FakeDisk }

const relay = Relay { row: 1, column: 2 }

with Fs, Disk, FileInfo, FileControl = FakeDisk.new()

// What one run of a script holds.
type Run { folder: LockedFolder, file: WearFile }

fn reopen() -> Run {
  folder = locked_folder.open(grants.writable("wear"))
  Run { file: open(folder), folder }
}

fn Run.expect_closure(edit self, closing: Relay) { @file.expect_closure(edit @folder, closing) }

fn Run.confirm_closure(edit self, closed: Relay) { @file.confirm_closure(edit @folder, closed) }

fn Run.count_closures(edit self, times: Int) {
  for _ in 0..times {
    @expect_closure(relay)
    @confirm_closure(relay)
  }
}

fn closures_in_one_run(times: Int) {
  var wear = reopen()
  wear.count_closures(times)
}

test "counts add up over restarts, and a restart adds nothing" {
  expect reopen().file.tally(relay) == Tally {}
  closures_in_one_run(3)
  closures_in_one_run(0)
  closures_in_one_run(2)
  Disk.restart(0)
  expect reopen().file.tally(relay) == Tally { closures: 5 }
}

test "the file stays small, and keeps its counts" {
  closures_in_one_run(1100)
  expect Fs.files["wear/wear.txt"].count(byte => byte == '\n') < 300
  expect reopen().file.tally(relay) == Tally { closures: 1100 }
}

test "a file that nothing else has touched is appended to" {
  closures_in_one_run(2)
  expect Fs.files["wear/wear.txt"].utf8_lossy().cut_text("journal\n").1?.lines().size == 3
}

test "a second script is kept out until the first is done" {
  var first = reopen()
  first.count_closures(1)
  expect reopen() fails locked_folder.InUse {}
  _ = take first
  expect reopen().file.tally(relay).closures == 1
}

test "a damaged file is refused, and left as it is" {
  Fs.write_file("wear/wear.txt", "shopping list\n")
  expect reopen() fails DamagedWearFile { line_number: 1 }
  expect Fs.files["wear/wear.txt"] == "shopping list\n".bytes
}

test "a file that can't be read isn't taken for an empty one" {
  closures_in_one_run(1)
  Fs.denied = ["wear/wear.txt"]
  expect reopen() fails io.Error { reason: :denied, .. }
}

test "nothing is appended to a torn record" {
  closures_in_one_run(1)
  Fs.write_file("wear/wear.txt", concat([Fs.files["wear/wear.txt"], "1 2 1"]))
  closures_in_one_run(2)
  expect reopen().file.tally(relay) == Tally { closures: 3 }
}

test "a closure that can't be expected leaves no trace" {
  var wear = reopen()
  wear.count_closures(each(0, 1))
  before = wear.file.tally(relay)
  Fs.failing_syncs = each(1, 2)
  expect wear.expect_closure(relay) fails io.Error { .. }
  expect wear.file.tally(relay) == before
}

test "a closure that can't be saved is saved by the next write" {
  var wear = reopen()
  wear.expect_closure(relay)
  Fs.failing_syncs = each(1, 2)
  expect wear.confirm_closure(relay) fails io.Error { .. }
  wear.expect_closure(Relay { row: 9, column: 9 })
  _ = take wear
  Disk.restart(0)
  expect reopen().file.tally(relay) == Tally { closures: 1 }
}

test "a power cut at any point keeps what was confirmed" {
  closures_in_one_run(2)
  var wear = reopen(), expected = 2, confirmed = 2
  Disk.power_loss_after = each(0..14)
  for _ in 0..3 {
    wear.expect_closure(relay) catch _ { break }
    expected += 1
    wear.confirm_closure(relay) catch _ { break }
    confirmed += 1
  }

  _ = take wear
  Disk.restart(each(0..6))
  tally = reopen().file.tally(relay)
  expect confirmed <= tally.closures <= expected
  expect expected <= tally.closures + tally.unconfirmed and tally.unconfirmed <= 1
}

test "a power cut that garbles an append doesn't keep the next script out" {
  Disk.garbles_torn_writes = true
  for seed in 0..1000 {
    var wear = reopen()
    wear.count_closures(1)
    Disk.power_loss_after = 1
    expect wear.expect_closure(relay) fails io.Error { .. }
    _ = take wear
    Disk.restart(seed)
    expect reopen().file.tally(relay).closures == seed + 1
  }
}

test "counts of any size survive snapshots and restarts, on a large matrix" {
  // There's a relay on each side of every power of ten, on rows and columns of up to four digits.
  var expected = Map<Relay, Tally>()
  for index in 0..1500 {
    closures = 10.pow(index % 19) - index % 2
    expected[Relay { row: 1 + index, column: 1500 - index }] = Tally {
      closures,
      unconfirmed: 10.pow(index % 7) - 1,
    }
  }

  expected[relay] = Tally { closures: 999_999 }
  Fs.write_file("wear/wear.txt", journal.snapshot(expected))

  // The longer run fills the journal, so it takes a second snapshot.
  for times in [1, 800] {
    closures_in_one_run(times)
    Disk.restart(0)
    expected[relay].closures += times
    expect reopen().file.tallies == expected
  }
}

test "a run changes no count but those of the relays that it closes" (saved: Map<Relay, Tally>) {
  var expected = copy saved
  expected[relay] = Tally { closures: 5_000_000 }
  Fs.write_file("wear/wear.txt", journal.snapshot(expected))

  closures_in_one_run(2)
  expected[relay].closures += 2
  expect reopen().file.tallies == expected
}

type Change = remove | move_away | swap_for(Contents) | overwrite_with(Contents)
type Contents = the_same | an_older_copy | cut_short(u8) | flipped(u8)
type Row = Int where 1 <= it <= 3
type Changes = List<(Change?, Row)> where it.size <= 8

fn Contents.bytes(self, older: [u8]) -> List<u8> {
  var bytes = io.read("wear/wear.txt")
  match self {
    :the_same => {}
    :an_older_copy => bytes = copy older
    :cut_short(size) => bytes.truncate(size)
    :flipped(at) => bytes[at % bytes.size] ^= 1
  }

  bytes
}

fn Change.make(self, older: [u8]) {
  Fs.time += 1_000_000_000
  match self {
    :remove => io.remove("wear/wear.txt")
    :move_away => io.rename("wear/wear.txt", "wear/moved.txt")
    :swap_for(contents) => io.save("wear/wear.txt", contents.bytes(older))
    :overwrite_with(contents) => {
      bytes = contents.bytes(older)
      file_changes.create("wear/wear.txt").add(bytes)
    }
  }
}

test "whatever has been done to the file, a save leaves every count in it" (changes: Changes) {
  var wear = reopen()
  wear.count_closures(1)
  older = io.read("wear/wear.txt")

  for (change, row) in changes {
    if change is some(made) { made.make(older) }
    wear.expect_closure(Relay { row, column: 1 })
    expect journal.replay(journal.parse(io.read("wear/wear.txt"))) == wear.file.tallies
  }
}
