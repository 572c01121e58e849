// A matrix's wear folder, and the lock that keeps other scripts out of it.

part stopped_save

import grants
import io
import system

const lock_name = "wear.lock"  // The wear file can't hold the lock, since a snapshot replaces it.

// Another script has the matrix. Two at once could join their sources, and lose each other's
// counts.
pub data InUse {}

InUse is Shown {
  fn text(self) -> Text { "another script is using the matrix" }
}

// A lock only keeps other scripts out while its file is in the folder, so it's lost if that's
// removed or replaced.
pub type LockedFolder {
  pub readonly writable: grants.Writable,
  lock: io.File,
  lock_loss: system.FsError? = none,  // how the lock was first found to be lost
}
  // A lock that has been found lost stays lost.
  claim every method { (old self).has_kept_lock() or not @has_kept_lock() }

pub fn open(take writable: grants.Writable) -> LockedFolder fails InUse | io.Error {
  claim if succeeds {
    grants.Writable.open(_, lock_name) returned _ and Disk.lock returned :done
  }

  // It looks at no other file.
  claim before grants.Readable.stat(_, name) { name == lock_name }
  claim never uses grants.Readable.read

  // No file is opened, or created, through a link.
  claim before grants.Writable.open(_, opened, _, _) {
    any grants.Readable.stat(_, name) returned found {
      name == opened and not (found is some(stat) and stat.kind == :link)
    }
  }

  writable.make_folders(".")
  _ = stat_unless_link(writable.readable, lock_name)
  lock = writable.open(lock_name, :open_or_create, none)
  match Disk.lock(lock.handle, 0, 1, :exclusive) {
    :done => LockedFolder { writable, lock }
    :failed(:busy) => fail InUse {}
    :failed(reason) => fail lock.error(reason)
  }
}

// Opening or reading a file would follow a link, and take a broken one for a missing file.
pub fn stat_unless_link(folder: grants.Readable, name: Str) -> io.Stat? fails io.Error {
  found = folder.stat(name)
  if found is some(stat) and stat.kind is :link { fail io.Error { path: name, reason: :link } }
  found
}

pub fn LockedFolder.open_to_write(edit self, name: Str) -> io.File fails io.Error {
  @writable.open(name, :write, none)
}

// This guards each close and save, and the success of each call that can move relays. It fails even
// if a lost lock has been put back, since another script may have moved relays meanwhile.
pub fn LockedFolder.fail_unless_lock_was_always_kept(edit self) fails io.Error {
  claim @has_only_looked(old self)
  claim succeeds == (LockedFolder.fail_unless_lock_is_in_place returned _ and @has_kept_lock())

  @fail_unless_lock_is_in_place()
  if @lock_loss is some(reason) { fail @lock.error(reason) }
}

// This guards opens and questions. They go ahead whatever is wrong with the folder, unless there's
// a new lock file, since the matrix may then be another script's.
pub fn LockedFolder.fail_if_lock_is_replaced(edit self) fails io.Error {
  @fail_unless_lock_is_in_place() catch e {
    if e.reason is :changed { fail e }
  }
}

// This fails with `:missing` if the lock file is gone, and with `:changed` if there's a new one.
fn LockedFolder.fail_unless_lock_is_in_place(edit self) fails io.Error {
  claim @has_only_looked(old self)
  claim @has_kept_lock()
    == ((old self).has_kept_lock() and not (fails io.Error(e) and is_loss(e.reason)))
  claim if succeeds {
    any grants.Readable.stat(_, name) returned found { name == lock_name and found is not none }
  }

  {
    named = @writable.readable.stat(lock_name) else fail @lock.error(:missing)
    if not named.is_same_file(@lock.stat()) { fail @lock.error(:changed) }
  } catch e {
    if is_loss(e.reason) { @lock_loss = @lock_loss else e.reason }
    fail e
  }
}

// The last two mean that a file, or a loop of links, has taken the folder's place. Any other
// failure is the disk's, and may pass.
fn is_loss(reason: system.FsError) -> Bool {
  reason is :missing | :changed | :not_folder | :invalid
}

pub spec fn LockedFolder.has_kept_lock(self) -> Bool { @lock_loss is none }

// Nothing has changed, unless the lock has been found lost.
pub spec fn LockedFolder.has_only_looked(self, was: LockedFolder) -> Bool {
  identical(self, LockedFolder { ..was, lock_loss: @lock_loss })
}
