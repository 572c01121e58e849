// Tells a save that a deadline or a cancel has stopped from one that the disk has failed.
//
// A stopped save fails with one of three reasons, and a failing disk can give the last two as well:
// - `:canceled`
// - `:busy`, if a deadline falls during one of its waits
// - `:other`, if it's stopped in the last sync of a whole file

part of locked_folder

// Takes the error from a save in this folder.
pub fn LockedFolder.was_save_stopped(self, error: io.Error) -> Bool {
  error.reason is :canceled or error.reason is :busy and @is_task_stopped()
}

// Saves a whole file, and fails with `:canceled` in place of a stop's `:other`. That can't be left
// to `was_save_stopped`, since an append's `:other` is the disk's, even past a deadline.
pub fn LockedFolder.save_whole_file(self, name: Str, contents: [u8]) fails io.Error {
  @writable.save(name, contents) catch e {
    fail if e.reason is :other and @is_task_stopped() {
      io.Error { ..e, reason: :canceled }
    } else {
      e
    }
  }
}

// Once one wait has been stopped, every later one is, even a read. `tasks.is_canceled` would need a
// grant that scripts with no answer time don't give.
fn LockedFolder.is_task_stopped(self) -> Bool {
  var byte: [u8; 1] = [0]
  _ = @lock.read_at(0, edit byte) catch e { return e.reason is :canceled }
  false
}
