# Notes

## Open questions
- **Does "a link of any kind" include a hard link?** It's taken to mean any symbolic link. A hard link can't break, so its counts are read and saved as usual, but its other name keeps the old counts. Stet only shows a file's number of links to a package that's trusted with all of a script's rights, so refusing one would need that of every script.

## Rules that must always hold
1. Two sources are never on one column at once, even for a moment. With a true command time, that's so at the matrix itself, however many commands a switch has.
2. A relay that's being replaced opens, and has time to settle, before any relay on its row or column closes. Each open reaches the matrix at least the settle time before any later close does, even after a failed switch or a killed script.
3. A switch that succeeds leaves exactly the connections that were asked for, and returns only once its last command has arrived and settled.
4. Asking for the connections that are already there writes nothing, and doesn't wait.
5. A relay's wear count goes up by one for each closure that happens, and for nothing else. Waiting for the link never adds or loses a closure, or leaves one unconfirmed.
6. A restart never counts a closure twice, and never loses one that was counted.

## Other rules
- A name may be used once among the rows and once among the columns. The settle time and the rated life have to be more than zero, and the command time can't be negative.
- A request with an unknown name, or with two rows on one column, is refused whole and changes nothing. A connection that's listed twice counts once.
- A switch that's canceled or out of time stops at its next wait, and fails with `Interrupted`. With a command time there's a wait after each command and before `ROUT:OPEN:ALL`, so it may leave old paths closed. To open everything after a deadline, switch inside `as_cleanup`.
- Opening a Switcher doesn't touch the device, and nor does dropping one. Relays stay as the script left them.
- While one script has the wear folder, another's `Switcher.open` fails at once with `InUse`, even if it only wants the counts.
- If wear.lock is removed or replaced while a script has it, or the whole folder is, that script's switches and saves fail from then on with an `io.Error` that names wear.lock. It closes no relay. It still opens them, unless there's a new lock file, since they may then be another script's. A new Switcher takes the lock again.
- If wear.txt is removed, replaced or changed while a script has the folder, the script's next save writes all of its counts there again. So restore a backup only when no script is running.
- A relay isn't closed unless the wear file can be written first. Relays still open on a full disk.
- If a save fails or runs out of time, the call fails, and the right counts are saved again at once. If that fails too, the next write saves them. If the script ends first, a restart may show an unconfirmed closure for that relay, or the zeros from a `record_replacement` that failed.
- A relay that's past its rated life still switches.
- A rollback's closures are counted like any others. If the connections weren't known at `begin`, it leaves everything open.
- A commit or a rollback that fails still ends its transaction.
- Counts belong to a relay's row and column numbers, and not to their names. Those of relays outside a script's layout are kept.
- If wear.txt is a symbolic link, broken or not, `Switcher.open` fails with an `io.Error` that names it, and leaves it as it is. If it becomes one during a run, saves fail. The folder may be a link, unless that's broken.
- A missing wear file means that every count is zero. A damaged one is refused and left as it is, except that a bad end of its journal is dropped, as a write that a crash tore. If that end has over 32 bytes, not counting a last newline, or goes on past a whole record, it may have been two records, so it's damage.
