# Reviews

## 2027-01-07: the whole package, after `connect` and `disconnect` (f4c565c)
I drove a built caller on a pseudo-terminal, against a matrix written for this review. r1:c2 is row 1 on column 2, and `?` is the question. The cases below have a 4 x 4 matrix, a settle time of 30 ms, a command time of 20 ms and, where there's one, an answer time of 100 ms.

**Tried, with nothing wrong:**
- About 20,000 random switches, transactions, connects and disconnects, with and without an answer time, among deadlines, 1,000 kills and relays moved by hand. No sources were joined, no other relay moved, and the counts covered the real closures.
- 34,000 readings with an old answer waiting, some on an overloaded machine. Odd and malformed answers, welded and dead relays, a hang-up, and settle times under 1 ms.
- A wear file that's doubled, empty, saved with CR LF or replaced during a run. A linked folder, and a second script.
- Requests of 2,000 to 32,000 relays, whose time grows in proportion, and a sweep of 64 x 256 on `FakeMatrix`.

### One bug
**A script whose wear folder is moved away and back carries on, and can join two sources.** It takes an unusual sequence.
- Input: with no answer time, script A switches to r1:c1 and stays running. Its wear folder is renamed. Script B makes a new folder under the old name, switches to r2:c2 and ends. B's folder is removed, and A's is renamed back. A then connects r3:c2.
- Right answer: an `io.Error` that names wear.lock, and no close. NOTES.md says that once the folder is removed or replaced, "that script's switches and saves fail from then on", and that it closes no relay.
- What it did: it sent close 3!2 and succeeded, so r2 and r3 were both on c2. `connections()` listed r1:c1, which was open, and r3:c2.

### Known gaps that could hurt, for the owner to decide
README.md or NOTES.md names each of these, and I saw each happen.
1. **An answer that's very late is taken for the next one, which can join two sources.** A reading's answer takes 250 ms, so the reading fails. r1:c1 is closed by hand, and the script at once connects r2:c1. It took the old `(@)`, closed 2!1, and only then failed. It can also give a false success with nothing moved by hand: with r1:c1 closed, a switch to nothing gets its answer after 290 ms, so it opens everything and fails. A switch to r1:c1 straight afterwards succeeded, with every relay open.
2. **With an answer time, `connect` and `disconnect` can move a relay that they weren't given,** against the ticket's first rule and rule 10. With `ROUT:OPEN:ALL` left at the matrix without its newline, connecting r2:c2 opened r1:c1 and succeeded. With close 2!2 left there, disconnecting r1:c1 closed r2:c2 and succeeded.
3. **With no answer time, an unplugged matrix can seem to work.** README.md's line `DeviceFile(file_changes.create(device))` makes a plain file, if the script may write in that folder. The switch succeeded and counted a closure. demo/main.stet checks first, but a script that copies that line doesn't.
4. **Two scripts with different wear folders can join two sources,** as when one is mistyped. With no answer time, A switched to r1:c1, B to r2:c2, and A then connected r3:c2.
5. **With no answer time, `disconnect` passes over a relay that was closed by hand.** After a switch to r1:c1, r2:c2 was closed by hand. Disconnecting it sent nothing and succeeded, and connecting r3:c2 then joined two sources. The owner has accepted that such changes aren't noticed, but that was before this call could name the relay.
6. **With an answer time, a call can return while a relay that was moved by hand is still settling.** Just after a reset, a switch to nothing returned in 2 ms. So did a connect of a relay that had just been closed by hand, though the ticket says that it "has settled".
7. **With an answer time, a `disconnect` opens nothing if the matrix is silent,** as the ticket asks. Only a switch to nothing opens relays then, so a script's cleanup should use that.
8. **A dead relay keeps a closure that never happened** if the answer after its close doesn't come. It had 1 closure and 0 unconfirmed, even after the next reading showed it open.
9. **A wear file that loses whole lines gives lower counts without a word.** The owner has accepted that for a file that's cut short. It's also so for a line that's deleted from the middle, which took r1:c1 from 1 closure to 0.
10. **A deadline that falls in a save fails with an `io.Error`,** and not with `Interrupted`. A test expects that, but NOTES.md only names `Interrupted`, so a script that catches just that to open its relays will miss it. A connect inside `tasks.limit_waits(0s, …)` failed with `"wear.txt": it was stopped`. The counts stayed right.

### What's called proved
In a scratch copy, I made these four slips at once, and all 255 claims were still proved. I didn't run the tests on them. README.md now says which parts are proved.
- `Switcher.connect` records a list of over 8 connections as made, by `go_by`, and sends nothing.
- `Switcher.switch_to` succeeds without checking the lock, if nothing has to move.
- Every switch sleeps for another second after its last step.
- `ReadbackSwitcher.open` ignores the answer time that it's given.
