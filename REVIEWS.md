# Reviews

## 2027-01-07: the whole package, after `connect` and `disconnect` (f4c565c)
I drove a built caller on a pseudo-terminal, against a matrix written for this review. r1:c2 is row 1 on column 2, and `?` is the question. The cases below have a 4 x 4 matrix, a settle time of 30 ms, a command time of 20 ms and, where there's one, an answer time of 100 ms.

**Tried, with nothing wrong:**
- About 20,000 random switches, transactions, connects and disconnects, with and without an answer time, among deadlines, 1,000 kills and relays moved by hand. No sources were joined, no other relay moved, and the counts covered the real closures.
- 34,000 readings with an old answer waiting, some on an overloaded machine. Odd and malformed answers, welded and dead relays, a hang-up, and settle times under 1 ms.
- A wear file that's doubled, empty, saved with CR LF or replaced during a run. A linked folder, and a second script.
- Requests of 2,000 to 32,000 relays, whose time grows in proportion, and a sweep of 64 x 256 on `FakeMatrix`.

### One bug
**A script whose wear folder is moved away and back carries on, and can join two sources.** It takes an unusual sequence.
- Input: with no answer time, script A switches to r1:c1 and stays running. Its wear folder is renamed. Script B makes a new folder under the old name, switches to r2:c2 and ends. B's folder is removed, and A's is renamed back. A then connects r3:c2.
- Right answer: an `io.Error` that names wear.lock, and no close. NOTES.md says that once the folder is removed or replaced, "that script's switches and saves fail from then on", and that it closes no relay.
- What it did: it sent close 3!2 and succeeded, so r2 and r3 were both on c2. `connections()` listed r1:c1, which was open, and r3:c2.

### Known gaps that could hurt, for the owner to decide
README.md or NOTES.md names each of these, and I saw each happen.
1. **An answer that's very late is taken for the next one, which can join two sources.** A reading's answer takes 250 ms, so the reading fails. r1:c1 is closed by hand, and the script at once connects r2:c1. It took the old `(@)`, closed 2!1, and only then failed. It can also give a false success with nothing moved by hand: with r1:c1 closed, a switch to nothing gets its answer after 290 ms, so it opens everything and fails. A switch to r1:c1 straight afterwards succeeded, with every relay open.
2. **With an answer time, `connect` and `disconnect` can move a relay that they weren't given,** against the ticket's first rule and rule 10. With `ROUT:OPEN:ALL` left at the matrix without its newline, connecting r2:c2 opened r1:c1 and succeeded. With close 2!2 left there, disconnecting r1:c1 closed r2:c2 and succeeded.
3. **With no answer time, an unplugged matrix can seem to work.** README.md's line `DeviceFile(file_changes.create(device))` makes a plain file, if the script may write in that folder. The switch succeeded and counted a closure. demo/main.stet checks first, but a script that copies that line doesn't.
4. **Two scripts with different wear folders can join two sources,** as when one is mistyped. With no answer time, A switched to r1:c1, B to r2:c2, and A then connected r3:c2.
5. **With no answer time, `disconnect` passes over a relay that was closed by hand.** After a switch to r1:c1, r2:c2 was closed by hand. Disconnecting it sent nothing and succeeded, and connecting r3:c2 then joined two sources. The owner has accepted that such changes aren't noticed, but that was before this call could name the relay.
6. **With an answer time, a call can return while a relay that was moved by hand is still settling.** Just after a reset, a switch to nothing returned in 2 ms. So did a connect of a relay that had just been closed by hand, though the ticket says that it "has settled".
7. **With an answer time, a `disconnect` opens nothing if the matrix is silent,** as the ticket asks. Only a switch to nothing opens relays then, so a script's cleanup should use that.
8. **A dead relay keeps a closure that never happened** if the answer after its close doesn't come. It had 1 closure and 0 unconfirmed, even after the next reading showed it open.
9. **A wear file that loses whole lines gives lower counts without a word.** The owner has accepted that for a file that's cut short. It's also so for a line that's deleted from the middle, which took r1:c1 from 1 closure to 0.
10. **A deadline that falls in a save fails with an `io.Error`,** and not with `Interrupted`. A test expects that, but NOTES.md only names `Interrupted`, so a script that catches just that to open its relays will miss it. A connect inside `tasks.limit_waits(0s, …)` failed with `"wear.txt": it was stopped`. The counts stayed right.

### What's called proved
In a scratch copy, I made these four slips at once, and all 255 claims were still proved. I didn't run the tests on them. README.md now says which parts are proved.
- `Switcher.connect` records a list of over 8 connections as made, by `go_by`, and sends nothing.
- `Switcher.switch_to` succeeds without checking the lock, if nothing has to move.
- Every switch sleeps for another second after its last step.
- `ReadbackSwitcher.open` ignores the answer time that it's given.

## 2027-01-07: a second look, where the first didn't (59affc7)
I drove a built caller on a pseudo-terminal again, and wrote a user's tests on `FakeMatrix`. The matrix and its times are as above, unless a case gives others. The bug above still happens.

**Tried, with nothing wrong:**
- About 6,400 random calls on a link that carries a byte at a time at 9600 baud, by both kinds of script in turn, with 1,300 kills, and with deadlines and Ctrl-C followed by a cleanup. No sources were joined, and the counts covered the real closures.
- 400 switches that were suspended and resumed, a switch straight after heavy work, and a script with no terminal of its own.
- Real short writes of the wear file, no free file descriptors, its mode and group across a save, and a folder or a pipe in place of either file.
- README's example, released in a new program with just its grants, with the device unplugged, and with the device and the wear folder as links.
- Twelve ways to drop or forge a Transaction or to get at a Switcher's insides, which were all refused. An empty layout, and the largest rated life and percentage.

### Two bugs
**1. The cleanup that NOTES.md recommends can leave relays closed, and may open none at all.** NOTES.md says "To open everything after a deadline, switch inside `as_cleanup`". In each case below the script calls `as_cleanup(() => switcher.switch_to([]))` as soon as its deadline has passed.
- Right answer: every relay is opened. Neither README.md nor NOTES.md limits the answer time or the number of connections for this.
- Input: a working matrix, and an answer time of 5 s. Switch to r1:c1, and then connect r2:c2 inside `tasks.limit_waits(10ms, …)`. The cleanup sent no question and no command, and r1:c1 and r2:c2 stayed closed. Ctrl-C during a switch, inside `sockets.until_signal`, left a relay closed too. With an answer time of 4 s, the cleanup worked.
- Input: an answer time of 3 s. Switch to r1:c1. The matrix goes silent, and a connect runs out of its 1 s. The cleanup sent `?` and never `ROUT:OPEN:ALL`, so r1:c1 stayed closed. With an answer time of 2 s, it opened everything.
- Input: a 4 x 256 matrix, with no answer time or one of 2 s. Switch r1 to every column. The deadline then passes between calls. The cleanup opened 249 relays, and left 7 closed.
- Each time, the cleanup failed with `Interrupted` after 5 s, and a line on standard error said that it may not have finished. The first two also happen on `FakeMatrix`.

**2. `FakeMatrix` can pass a command time that's too short by less than 1 ms.** This one is small.
- Input: a fake with `release_time: 10ms, link_time: 2ms, close_link_time: 0s` and `sim.set_max_delay(0ms)`, as in README.md. A Switcher with a settle time of 10 ms and a command time of 1.1 ms switches to r1:c1, and then to r2:c1.
- Right answer: `has_joined_sources`. README.md says that "even one moved relay shows a Switcher's command time that's too short". On a pseudo-terminal, that script wrote the close under 12 ms after the open in 276 of 300 switches, which is too soon for such a link.
- What it did: `has_joined_sources` was false, and `arrivals` had the two a full 10 ms apart. A command time of 1 ms was caught, but 0.1 ms on a link of 1 ms wasn't.
- It errs the other way for answers. With `link_time: 1600us` and an answer time of 1.8 ms, a switch fails with "none came within 1.8ms", though the answer is due in time.

### More gaps, for the owner to decide
11. **A line that takes no more output hangs the script.** With the terminal's output stopped, as by flow control, a reading with an answer time of 100 ms was still waiting after 10 s. A deadline didn't end such a call, and nor did one Ctrl-C inside `sockets.until_signal`. README.md assumes that the link keeps to the command time.
12. **A Transaction can be finished on another matrix's Switcher.** A had r1:c1, and began a transaction. `b.roll_back` took it and succeeded, so B connected its own r1:c1, and A's stayed open. It takes a script's own slip, and two layouts with the same names.
13. **If wear.lock is a symbolic link, `Switcher.open` succeeds, but no relay can be opened.** A switch to nothing sent no command, and failed with `"wear.lock": it has changed since it was read`, though nothing had changed.
