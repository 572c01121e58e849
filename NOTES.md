# Notes

## Open questions
None.

## Rules that must always hold
1. Two sources are never on one column at once, even for a moment. With a true command time, that's so at the matrix itself, however many commands a switch has.
2. A relay that's being replaced opens, and has time to settle, before any relay on its row or column closes. Each open reaches the matrix at least the settle time before any later close does, even after a failed switch or a killed script.
3. A switch that succeeds leaves exactly the connections that were asked for, and returns only once its last command has arrived and settled.
4. Asking for the connections that are already there writes nothing, and doesn't wait. With an answer time it sends one question, and only waits to ask that and for its answer.
5. A relay's wear count goes up by one for each closure that happens, and for nothing else. Waiting for the link never adds or loses a closure, or leaves one unconfirmed.
6. A restart never counts a closure twice, and never loses one that was counted.
7. With an answer time, no relay is closed unless the matrix has said, during that call and since its last open, that every unwanted relay is open. For `connect`, those are the ones that would leave two rows on a column.
8. With an answer time, a switch succeeds only if the matrix's last answer is exactly what was asked for.
9. An answer that's left over from a failed call or a killed script is never taken for a new one, if it comes within the answer time or before the next call starts.
10. `connect` and `disconnect` move no relay that they weren't given. `connect` opens nothing, and `disconnect` closes nothing.
11. When either succeeds, every connection that it was given is made, or broken, and has settled.
12. After a deadline or a cancel, the cleanup that README.md shows opens every relay, whatever the answer time and the number of connections, and even if the matrix is silent. Only a new lock file stops it, as below.
13. A script that has once found its lock lost never closes a relay again, until it opens a new Switcher.
14. Any call that can move relays, and that's stopped by a deadline or a cancel, fails with `Interrupted`, even if that falls in a save.

## Other rules
- A name may be used once among the rows and once among the columns. The settle time, the rated life and any answer time have to be more than zero, and the command time can't be negative.
- A request with an unknown name, or with two rows on one column, is refused whole and changes nothing, except that `disconnect` may name several rows of a column. A connection that's listed twice counts once.
- With no answer time, a `connect` of an empty list succeeds even if the connections are unknown.
- A switch that's canceled or out of time stops at its next wait, which may be a save. With a command time there's a wait after each command and before `ROUT:OPEN:ALL`, so it may leave old paths closed.
- A disk that fails is an `io.Error`, even past a deadline. So is a `record_replacement` that's canceled or out of time.
- What's said here of a switch's deadlines, lock and saves goes for `connect` and `disconnect` too. If the connections are unknown and there's no answer time, `disconnect` waits a command time before its first open.
- Opening a Switcher doesn't touch the device, and nor does dropping one. Relays stay as the script left them.
- While one script has the wear folder, another's `Switcher.open` fails at once with `InUse`, even if it only wants the counts.
- Once any call, even a reading, finds wear.lock or the whole folder removed or replaced, that script's switches and saves fail with an `io.Error` that names wear.lock, even if it's put back. A deadline or a passing disk fault isn't such a loss. The script still opens relays, except while there's a new lock file, since they may then be another script's. A request that's refused, as with `ConnectionsUnknown`, is still just refused.
- If wear.txt is removed, replaced or changed while a script has the folder, the script's next save writes all of its counts there again. So restore a backup only when no script is running.
- A relay isn't closed unless the wear file can be written first. Relays still open on a full disk.
- If a save fails or runs out of time, the call fails, and the right counts are saved again at once. If that fails too, the next write saves them. If the script ends first, a restart may show an unconfirmed closure for that relay, or the zeros from a `record_replacement` that failed.
- A relay that's past its rated life still switches.
- A rollback's closures are counted like any others. If the connections weren't known at `begin`, it leaves everything open. With an answer time, it returns to what `begin`'s first answer showed, unless that called for opening everything.
- A commit or a rollback that fails still ends its transaction.
- Counts belong to a relay's row and column numbers, and not to their names. Those of relays outside a script's layout are kept.
- If wear.txt or wear.lock is a symbolic link, broken or not, `Switcher.open` fails with an `io.Error` that names it, and leaves it as it is. If wear.txt becomes one during a run, saves fail, and if wear.lock does, it counts as a new lock file. The folder may be a link, unless that's broken.
- A missing wear file means that every count is zero. A damaged one is refused and left as it is, except that a bad end of its journal is dropped, as a write that a crash tore. If that end has over 32 bytes, not counting a last newline, or goes on past a whole record, it may have been two records, so it's damage.

## Other rules, with an answer time
- Before the first question of a script, and the first after a failure, a call writes a blank line to end any that was cut short. It then waits the answer time, or a command time and a settle time if that's longer.
- Whatever has arrived is thrown away before each question. If the matrix is still talking after the answer time, the call fails as a device error.
- An answer ends at a newline or a carriage return. Blank lines before it are skipped, and a relay that it lists twice counts once.
- If a relay that should be closed is found open, the next close waits the settle time first, even if that's in a later call. `plan` doesn't list that wait, or the questions. A `disconnect` of that relay waits too, though it sends no command. A relay that's found closed is taken to have settled, as rule 4 needs.
- After `ROUT:OPEN:ALL`, a wanted relay that's still closed is unexpected, so the call fails and names it.
- `connect` and `disconnect` leave a relay outside the layout as it is, and the connections are unknown while it's closed. It still takes up its column, and a refusal calls it "unnamed row 5", for example.
- A `connect` that's refused for what's in the answer has sent just that question, and the connections go by the answer.
- A switch to no connections sends `ROUT:OPEN:ALL` if any of its questions gets no answer. That includes `begin([])`, and a commit or a rollback to no connections. If it's canceled or out of time it tries to as well, but stops at the next wait.
- A close is counted as it's sent, and taken back if the answer after it shows that relay open. If that can't be saved, the call still fails with the wrong relays, and the next write saves it.
- A reading that fails leaves the connections unknown. A script that has lost its lock asks nothing while there's a new lock file.
