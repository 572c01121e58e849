# Notes

## Open questions
None.

## Rules that must always hold
README.md gives the limits within which they do.

1. Two sources are never on one column at once, even for a moment. So a relay that's being replaced opens before any relay on its row or column closes, and each open reaches the matrix at least the settle time before any later close does, even after a failed call or a killed script.
2. A switch that succeeds leaves exactly the connections that were asked for, and they've settled. With an answer time, the matrix's last answer is exactly those.
3. `connect` and `disconnect` move no relay that they weren't given. `connect` opens nothing, and `disconnect` closes nothing. When either succeeds, every connection that it was given is made, or broken, and has settled.
4. Asking for the connections that are already there writes nothing, and doesn't wait. With an answer time it sends one question, and only waits to ask that and for its answer.
5. With an answer time, no relay is closed unless the matrix has said, during that call and since its last open, that every unwanted relay is open. For `connect`, those are the ones that would leave two rows on a column.
6. An answer that's left over from a failed call or a killed script is never taken for a new one, if it comes within the answer time or before the next call starts.
7. A relay's wear count goes up by one for each closure that happens, and for nothing else. A restart never counts a closure twice, and never loses one that was counted.
8. Once any call, even a reading, finds wear.lock or the whole folder removed or replaced, that script closes no relay and saves nothing until it opens a new Switcher, even if that's put back. Its calls that move relays or save fail with an `io.Error` that names wear.lock, unless they're just refused. It still opens relays and asks, except while there's a new lock file, which a symbolic link counts as. A deadline or a passing disk fault isn't such a loss.
9. A call that can move relays, and that's canceled or out of time, stops at its next wait and fails with `Interrupted`. That wait may be a save, or a command time before or between its opens. A disk that fails is an `io.Error` even past a deadline, and so is a `record_replacement` that's stopped.
10. After such a stop, the cleanup that README.md shows opens every relay, whatever the answer time and the number of connections, and even if the matrix is silent. Only a new lock file prevents that.

## Other rules
**Requests**
- A name may be used once among the rows and once among the columns. The settle time, the rated life and any answer time have to be more than zero, and the command time can't be negative.
- A request with an unknown name, or with two rows on one column, is refused whole and changes nothing, except that `disconnect` may name several rows of a column. A connection that's listed twice counts once.
- With no answer time and unknown connections, a `connect` of an empty list succeeds. `disconnect` waits a command time and opens every relay that it's given, the first twice in case a line was cut short. The connections stay unknown.
- A commit or a rollback leaves just its own set, whatever calls came after `begin`, and ends its transaction even if it fails. If the connections weren't known at `begin`, a rollback leaves everything open.
- Opening or dropping a Switcher doesn't touch the device.

**The wear folder**
- While one script has it, another's `Switcher.open` fails at once with `InUse`, even if it only wants the counts.
- A relay isn't closed unless the wear file can be written first. Relays still open on a full disk, and one that's past its rated life still switches.
- If a save fails or runs out of time, the call fails, and the right counts are saved again at once, or else by the next write. If the script ends first, a restart may show an unconfirmed closure for that relay, or the zeros from a `record_replacement` that failed.
- If wear.txt is removed, replaced or changed during a run, the next save writes all of the counts there again. So restore a backup only when no script is running.
- A symbolic link in place of wear.txt or wear.lock, broken or not, is left as it is, and the `io.Error` from opening names it. If wear.txt becomes one during a run, saves fail. The folder can't be a broken link.
- Counts belong to a relay's row and column numbers, and not to their names. Those of relays outside a script's layout are kept.
- A damaged wear file is refused and left as it is, except that a bad end of its journal is dropped, as a write that a crash tore. If that end has over 32 bytes, not counting a last newline, or goes on past a whole record, it's damage.

**With an answer time**
- Before the first question of a script, and the first after a failure, a call writes a blank line to end any that was cut short. It then waits the answer time, or a command time and a settle time if that's longer.
- If the matrix is still talking after the answer time, when its input is being thrown away, the call fails with a `DeviceError`.
- An answer ends at a newline or a carriage return. Blank lines before it are skipped, and a relay that it lists twice counts once.
- `connections()` and `plan` go by the latest answer, even if a `connect` was refused for it, and a rollback goes by `begin`'s first. The connections are unknown if that answer calls for opening everything, and after a call that asks has failed, even a reading, unless it was just refused.
- If a relay that should be closed is found open, the next close waits the settle time first, even in a later call, and so does a `disconnect` of that relay. `plan` doesn't list that wait, or the questions. Otherwise a call goes on as soon as an answer is in, so a relay that's found closed is taken to have settled.
- A request that includes a welded relay can succeed. But after `ROUT:OPEN:ALL`, a wanted relay that's still closed makes the call fail.
- `connect` and `disconnect` never open everything, and the others that they leave are those in their first answer. While any column has two rows, `connect` is refused unless its list is empty, and `disconnect` can take a row off. A relay outside the layout still takes up its column, and a refusal calls it "unnamed row 5", for example.
- A call whose question gets no answer sends nothing more, except that a switch, `begin`, commit or rollback to no connections sends `ROUT:OPEN:ALL`. It tries that even if it's been stopped, as far as rule 9 allows.
- If a dead relay's close is taken back and that can't be saved, the call still fails with `WrongRelays`, and the next write saves it.
