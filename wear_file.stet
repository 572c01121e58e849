// Keeps each relay's tally in memory and on disk.

import grants
import io
import system
import ./journal { DamagedWearFile, Record, Tally }
import ./routing { Relay }

const file_name = "wear.txt"
const lock_name = "wear.lock"  // The wear file can't hold the lock, since a snapshot replaces it.

// The journal is folded into a new snapshot after this many records, or once it's as long as the
// snapshot if that's more.
const min_journal_records = 1000

// Another script has the matrix. Two at once could join their sources, and lose each other's
// counts.
pub data InUse {}

InUse is Shown {
  fn text(self) -> Text { "another script is using the matrix" }
}

pub type WearFile {
  folder: grants.Writable,
  lock: io.File,
  lock_loss: system.FsError? = none,  // how the lock was first found to be lost
  tallies: Map<Relay, Tally>,

  // This is none at the start and after a failure, when the file may end in bytes that are torn or
  // not on the disk. Nothing may be appended to those, so the next write is a snapshot.
  journal: OpenJournal? = none,

  // The last snapshot that was saved, and the records that have been synced since.
  written: ProofOnly<List<u8>> = proof_only([]),
}
  // Unless the last write failed, a restart would read back just the tallies that are in memory.
  claim if @journal is not none { journal.spells(@written, @tallies) }
  claim every method except [check_lock, look_for_lock] {
    if succeeds { @journal is not none and @has_kept_lock() }
  }

  // A lock that has been found lost stays lost.
  claim every method { (old self).has_kept_lock() or not @has_kept_lock() }

type OpenJournal { file: io.File, left_as: io.Stat, records_left: Int }

pub fn open(take folder: grants.Writable) -> WearFile fails InUse | DamagedWearFile | io.Error {
  claim before grants.Readable.stat(_, name) { name == lock_name or Disk.lock returned :done }
  claim before grants.Readable.read(_, name) { name == file_name and Disk.lock returned :done }

  // What's read is the file that a save would replace, and not one that a link leads to.
  claim before grants.Readable.read(_, _) {
    any grants.Readable.stat(_, name) returned found {
      name == file_name and found is some(stat) and stat.kind != :link
    }
  }

  // Nor is any file opened, or created, through a link.
  claim before grants.Writable.open(_, opened, _, _) {
    any grants.Readable.stat(_, name) returned found {
      name == opened and not (found is some(stat) and stat.kind == :link)
    }
  }

  claim if succeeds { grants.Writable.open(_, lock_name) returned _ }

  // The counts are the file's. They only start from zero if nothing has its name.
  claim if succeeds {
    (any grants.Readable.read(_) returned contents {
      result.tallies == journal.replay(journal.parse(contents))
    }) or result.tallies.is_empty() and grants.Readable.stat(_, file_name) returned none
  }

  folder.make_folders(".")
  _ = stat_unless_link(folder.readable, lock_name)
  lock = folder.open(lock_name, :open_or_create, none)
  match Disk.lock(lock.handle, 0, 1, :exclusive) {
    :done => {}
    :failed(:busy) => fail InUse {}
    :failed(reason) => fail lock.error(reason)
  }

  records = match stat_unless_link(folder.readable, file_name) {
    none => []
    some(_) => journal.parse(folder.readable.read(file_name))
  }

  WearFile { folder, lock, tallies: journal.replay(records) }
}

// Opening or reading a file would follow a link, and take a broken one for a missing file.
fn stat_unless_link(folder: grants.Readable, name: Str) -> io.Stat? fails io.Error {
  found = folder.stat(name)
  if found is some(stat) and stat.kind is :link { fail io.Error { path: name, reason: :link } }
  found
}

// A lock only keeps other scripts out while its file is in the folder. This fails with `:missing`
// if that's gone, and with `:changed` if there's a new one, which another script may have locked.
pub fn WearFile.look_for_lock(edit self) fails io.Error {
  claim @has_only_looked(old self)
  claim @has_kept_lock()
    == ((old self).has_kept_lock() and not (fails io.Error(e) and is_loss(e.reason)))
  claim if succeeds {
    any grants.Readable.stat(_, name) returned found { name == lock_name and found is not none }
  }

  {
    named = @folder.readable.stat(lock_name) else fail @lock.error(:missing)
    if not named.is_same_file(@lock.stat()) { fail @lock.error(:changed) }
  } catch e {
    if is_loss(e.reason) { @lock_loss = @lock_loss else e.reason }
    fail e
  }
}

// The last two mean that a file, or a loop of links, has taken the folder's place. Any other
// failure is the disk's, and may pass.
fn is_loss(reason: system.FsError) -> Bool {
  reason is :missing | :changed | :not_folder | :invalid
}

// Also fails if the lock was lost earlier and has been put back, since another script may have
// moved relays meanwhile.
pub fn WearFile.check_lock(edit self) fails io.Error {
  claim @has_only_looked(old self)
  claim succeeds == (WearFile.look_for_lock returned _ and @has_kept_lock())

  @look_for_lock()
  if @lock_loss is some(reason) { fail @lock.error(reason) }
}

// Whether a wait has been stopped by a deadline or a cancel. Every later wait is then, even a read.
// `tasks.is_canceled` would need a grant that scripts with no answer time don't give.
pub fn WearFile.is_stopped(self) -> Bool {
  var byte: [u8; 1] = [0]
  _ = @lock.read_at(0, edit byte) catch e { return e.reason is :canceled }
  false
}

pub fn WearFile.tally(self, relay: Relay) -> Tally { @tallies.get(relay) else Tally {} }

// Saves that a relay is about to be closed. If this fails, the relay has to stay open.
pub fn WearFile.expect_closure(edit self, relay: Relay) fails io.Error {
  claim @has_added(old self, relay, 0, if succeeds { 1 } else { 0 })

  tally = @tally(relay)
  @save_or_else(relay, Tally { ..tally, unconfirmed: tally.unconfirmed + 1 }, tally)
}

// Counts a closure that was expected, even if this fails.
pub fn WearFile.confirm_closure(edit self, relay: Relay) fails io.Error {
  require @tally(relay).unconfirmed > 0
  claim @has_added(old self, relay, 1, -1)

  Tally { closures, unconfirmed } = @tally(relay)
  confirmed = Tally { closures: closures + 1, unconfirmed: unconfirmed - 1 }
  @save_or_else(relay, confirmed, confirmed)
}

// Takes back the count of a close that left its relay open, even if this fails.
pub fn WearFile.retract_closure(edit self, relay: Relay) fails io.Error {
  require @tally(relay).closures > 0
  claim @has_added(old self, relay, -1, 0)

  tally = @tally(relay)
  retracted = Tally { ..tally, closures: tally.closures - 1 }
  @save_or_else(relay, retracted, retracted)
}

pub fn WearFile.reset(edit self, relay: Relay) fails io.Error {
  @save_or_else(relay, Tally {}, @tally(relay))
}

// A save that fails may or may not have left its record in the file. So `fallback` is saved at
// once, in case the script ends here. If that fails too, the next write saves it.
fn WearFile.save_or_else(edit self, relay: Relay, tally: Tally, fallback: Tally) fails io.Error {
  @save(relay, tally) catch e {
    as_cleanup(() => @save(relay, fallback)) catch _ {}
    fail e
  }
}

// The tally changes in memory even if it can't be written.
fn WearFile.save(edit self, relay: Relay, tally: Tally) fails io.Error {
  claim succeeds == (@journal is not none)

  // `written` is what the disk was really given, and it's been made durable.
  claim grants.Writable.save.calls.size + io.File.add.calls.size <= 1
  claim if succeeds {
    (any grants.Writable.save(_, name, data) returned _ { name == file_name and @written == data })
      or (any io.File.add(_, data) returned _ { @written == old @written + data })
  }

  claim if succeeds {
    after io.File.add(_) returned _ { io.File.sync returned _ }
  }

  // Even a snapshot that's followed by a failure has every count.
  claim before grants.Writable.save(_, _, data) {
    every tallies: Map<Relay, Tally> {
      if journal.is_updated(old @tallies, Record { relay, tally }, tallies) {
        journal.spells(data, tallies)
      }
    }
  }

  claim before io.File.add(_, data) {
    old @journal is not none and journal.is_line_for(data, Record { relay, tally })
  }

  // Without the lock, a write could wipe out another script's counts.
  claim before grants.Writable.save(_) { WearFile.check_lock returned _ }
  claim before io.File.add(_) { WearFile.check_lock returned _ }

  // A record only goes into the file that a restart would read.
  claim before io.File.add(_) { WearFile.is_untouched returned true }

  spec earlier = @tallies
  @tallies[relay] = tally
  last = @journal.take()
  @check_lock()

  next = if take last is some(open) and open.records_left > 0 and @is_untouched(open) {
    record = Record { relay, tally }
    line = journal.record_line(record)
    open.file.add(line)
    open.file.sync()
    proof journal.an_append_reads_back(@written, earlier, line.bytes, record, @tallies)
    @written = proof_only(@written + line.bytes)
    left_as = open.file.stat()
    OpenJournal { file: open.file, left_as, records_left: open.records_left - 1 }
  } else {
    snapshot = journal.snapshot(@tallies)
    @folder.save(file_name, snapshot) catch e {
      // If it's stopped in its last sync, that's reported as `:other`, as a failing disk is.
      fail if e.reason is :other and @is_stopped() {
        io.Error { ..e, reason: :canceled }
      } else {
        e
      }
    }

    @written = proof_only(snapshot.bytes)
    file = @folder.open(file_name, :write, none)
    left_as = file.stat()
    OpenJournal { file, left_as, records_left: max(min_journal_records, @tallies.size) }
  }

  // A write can take long, and a relay may be about to close.
  @check_lock()
  @journal = next
}

// If something else has moved, replaced or written the wear file, an append to it could be lost.
fn WearFile.is_untouched(self, open: OpenJournal) -> Bool fails io.Error {
  @folder.readable.stat(file_name) == open.left_as
}

pub spec fn WearFile.has_kept_lock(self) -> Bool { @lock_loss is none }

// Nothing has changed, unless the lock has been found lost.
pub spec fn WearFile.has_only_looked(self, was: WearFile) -> Bool {
  identical(self, WearFile { ..was, lock_loss: @lock_loss })
}

// Only this relay's tally differs from what it was, and by these amounts.
spec fn WearFile.has_added(
  self,
  was: WearFile,
  relay: Relay,
  closures: Int,
  unconfirmed: Int,
) -> Bool {
  @tally(relay).closures == was.tally(relay).closures + closures
    and @tally(relay).unconfirmed == was.tally(relay).unconfirmed + unconfirmed
    and every other: Relay { other == relay or @tally(other) == was.tally(other) }
}
