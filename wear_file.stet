// Keeps each relay's tally in memory and on disk.

import grants
import io
import ./journal { DamagedWearFile, Record, Tally }
import ./locked_folder { LockedFolder }
import ./routing { Relay }

const file_name = "wear.txt"

// The journal is folded into a new snapshot after this many records, or once it's as long as the
// snapshot if that's more.
const min_journal_records = 1000

// Each call that saves is given the folder that this was opened from.
pub type WearFile {
  tallies: Map<Relay, Tally>,

  // This is none at the start and after a failure, when the file may end in bytes that are torn or
  // not on the disk. Nothing may be appended to those, so the next write is a snapshot.
  journal: OpenJournal? = none,

  // The last snapshot that was saved, and the records that have been synced since.
  written: ProofOnly<List<u8>> = proof_only([]),
}
  // Unless the last write failed, a restart would read back just the tallies that are in memory.
  claim if @journal is not none { journal.spells(@written, @tallies) }
  claim every method {
    if succeeds {
      @journal is not none and last LockedFolder.fail_unless_lock_was_always_kept returned _
    }
  }

type OpenJournal { file: io.File, left_as: io.Stat, records_left: Int }

pub fn open(folder: LockedFolder) -> WearFile fails DamagedWearFile | io.Error uses files.read {
  claim before grants.Readable.read(_, name) { name == file_name }

  // What's read is the file that a save would replace, and not one that a link leads to.
  claim before grants.Readable.read(_, _) {
    any grants.Readable.stat(_, name) returned found {
      name == file_name and found is some(stat) and stat.kind != :link
    }
  }

  // The counts are the file's. They only start from zero if nothing has its name.
  claim if succeeds {
    (any grants.Readable.read(_) returned contents {
      result.tallies == journal.replay(journal.parse(contents))
    }) or result.tallies.is_empty() and grants.Readable.stat(_, file_name) returned none
  }

  records = match locked_folder.stat_unless_link(folder.writable.readable, file_name) {
    none => []
    some(_) => journal.parse(folder.writable.readable.read(file_name))
  }

  WearFile { tallies: journal.replay(records) }
}

pub fn WearFile.tally(self, relay: Relay) -> Tally { @tallies.get(relay) else Tally {} }

// Saves that a relay is about to be closed. If this fails, the relay has to stay open.
pub fn WearFile.expect_closure(edit self, edit folder: LockedFolder, relay: Relay) fails io.Error {
  claim @has_added(old self, relay, 0, if succeeds { 1 } else { 0 })

  tally = @tally(relay)
  @save_or_else(edit folder, relay, Tally { ..tally, unconfirmed: tally.unconfirmed + 1 }, tally)
}

// Counts a closure that was expected, even if this fails.
pub fn WearFile.confirm_closure(edit self, edit folder: LockedFolder, relay: Relay) fails io.Error {
  require @tally(relay).unconfirmed > 0
  claim @has_added(old self, relay, 1, -1)

  Tally { closures, unconfirmed } = @tally(relay)
  confirmed = Tally { closures: closures + 1, unconfirmed: unconfirmed - 1 }
  @save_or_else(edit folder, relay, confirmed, confirmed)
}

// Takes back the count of a close that left its relay open, even if this fails.
pub fn WearFile.retract_closure(edit self, edit folder: LockedFolder, relay: Relay) fails io.Error {
  require @tally(relay).closures > 0
  claim @has_added(old self, relay, -1, 0)

  tally = @tally(relay)
  retracted = Tally { ..tally, closures: tally.closures - 1 }
  @save_or_else(edit folder, relay, retracted, retracted)
}

pub fn WearFile.reset(edit self, edit folder: LockedFolder, relay: Relay) fails io.Error {
  @save_or_else(edit folder, relay, Tally {}, @tally(relay))
}

// A save that fails may or may not have left its record in the file. So `fallback` is saved at
// once, in case the script ends here. If that fails too, the next write saves it.
fn WearFile.save_or_else(
  edit self,
  edit folder: LockedFolder,
  relay: Relay,
  tally: Tally,
  fallback: Tally,
) fails io.Error {
  @save(edit folder, relay, tally) catch e {
    as_cleanup(() => @save(edit folder, relay, fallback)) catch _ {}
    fail e
  }
}

// The tally changes in memory even if it can't be written.
fn WearFile.save(edit self, edit folder: LockedFolder, relay: Relay, tally: Tally) fails io.Error {
  claim succeeds == (@journal is not none)
  claim if succeeds { folder.has_kept_lock() }
  claim (old folder).has_kept_lock() or not folder.has_kept_lock()

  // `written` is what the disk was really given, and it's been made durable.
  claim grants.Writable.save.calls.size + io.File.add.calls.size <= 1
  claim if succeeds {
    (any grants.Writable.save(_, name, data) returned _ { name == file_name and @written == data })
      or (any io.File.add(_, data) returned _ { @written == old @written + data })
  }

  claim if succeeds {
    after io.File.add(_) returned _ { io.File.sync returned _ }
  }

  // Even a snapshot that's followed by a failure has every count.
  claim before grants.Writable.save(_, _, data) {
    every tallies: Map<Relay, Tally> {
      if journal.is_updated(old @tallies, Record { relay, tally }, tallies) {
        journal.spells(data, tallies)
      }
    }
  }

  claim before io.File.add(_, data) {
    old @journal is not none and journal.is_line_for(data, Record { relay, tally })
  }

  // Without the lock, a write could wipe out another script's counts.
  claim before grants.Writable.save(_) { LockedFolder.fail_unless_lock_was_always_kept returned _ }
  claim before io.File.add(_) { LockedFolder.fail_unless_lock_was_always_kept returned _ }

  // A record only goes into the file that a restart would read.
  claim before io.File.add(_) { OpenJournal.is_untouched returned true }

  spec earlier = @tallies
  @tallies[relay] = tally
  last = @journal.take()
  folder.fail_unless_lock_was_always_kept()

  next = if take last is some(open) and open.records_left > 0 and open.is_untouched(folder) {
    record = Record { relay, tally }
    line = journal.record_line(record)
    open.file.add(line)
    open.file.sync()
    proof journal.an_append_reads_back(@written, earlier, line.bytes, record, @tallies)
    @written = proof_only(@written + line.bytes)
    left_as = open.file.stat()
    OpenJournal { file: open.file, left_as, records_left: open.records_left - 1 }
  } else {
    snapshot = journal.snapshot(@tallies)
    folder.save_whole_file(file_name, snapshot)
    @written = proof_only(snapshot.bytes)
    file = folder.open_to_write(file_name)
    left_as = file.stat()
    OpenJournal { file, left_as, records_left: max(min_journal_records, @tallies.size) }
  }

  // A write can take long, and a relay may be about to close.
  folder.fail_unless_lock_was_always_kept()
  @journal = next
}

// If something else has moved, replaced or written the wear file, an append to it could be lost.
fn OpenJournal.is_untouched(self, folder: LockedFolder) -> Bool fails io.Error {
  folder.writable.readable.stat(file_name) == @left_as
}

// Only this relay's tally differs from what it was, and by these amounts.
spec fn WearFile.has_added(
  self,
  was: WearFile,
  relay: Relay,
  closures: Int,
  unconfirmed: Int,
) -> Bool {
  @tally(relay).closures == was.tally(relay).closures + closures
    and @tally(relay).unconfirmed == was.tally(relay).unconfirmed + unconfirmed
    and every other: Relay { other == relay or @tally(other) == was.tally(other) }
}
