# relays
Switches a relay matrix for test scripts. You ask for a set of connections, and it opens the old paths and lets them settle before it closes any new one. It can read the relays back, to check that they really moved. It also counts each relay's closures in a file, so technicians know which are due for replacement.

Rows are sources, and columns are what they feed. A row may feed several columns, but a column takes one row at a time.

## Using it
Add the package with `stet add DIR lab/relays`, and put `may use files, Timer, Clock, tasks` below its entry in package.stet. Only the fake matrix uses Clock, and only reading back uses `tasks`. If your program has limits, they need `may edit /dev/relay0, /var/lib/relay0`.

```stet
import file_changes
import grants
import io
import lab/relays { Connection, Device, Layout, Readback, ReadbackFile, ReadbackSwitcher }
import sockets
import tasks

fn start() -> ReadbackSwitcher {
  // Name every row and column, in the device's order.
  rows: List<Text> = ["supply", "generator"]
  columns: List<Text> = ["board", "scope"]
  layout = Layout(rows, columns, settle_time: 10ms, rated_life: 1_000_000, command_time: 2ms)
  wear_folder = grants.writable("/var/lib/relay0", new_files: :default)
  ReadbackSwitcher.open(layout.with_answer_time(100ms), wear_folder)
}

fn test_board(edit switcher: ReadbackSwitcher) {
  switcher.switch_to([Connection { row: "supply", column: "board" }])
  switcher.switch_to([Connection { row: "generator", column: "board" }])
  look_at_the_signal(edit switcher)
  switcher.switch_to([])
}

// It doesn't need to know what else is connected.
fn look_at_the_signal(edit switcher: ReadbackSwitcher) {
  probe = [Connection { row: "generator", column: "scope" }]
  switcher.connect(probe)
  Console.print("the scope is on the generator")
  switcher.disconnect(probe)
}

// Opens every relay, even after a deadline or a cancel, however long that takes.
fn clean_up(edit switcher: ReadbackSwitcher) {
  tasks.uncanceled(forever, () => switcher.switch_to([]))
}

fn test_or_clean_up(edit switcher: ReadbackSwitcher) {
  tasks.limit_waits(1m, () => test_board(edit switcher)) catch e {
    clean_up(edit switcher) catch problem { Log.line("while opening the relays: {problem}") }
    fail e
  }
}

fn main() {
  var switcher = start()

  // Open it to read first. If the matrix is unplugged, `create` would make a plain file there.
  device: Path = "/dev/relay0"
  input = io.open(device)
  with Device, Readback = ReadbackFile(file_changes.create(device), input) {
    for relay in switcher.take_reading() { Console.print("{relay} was left closed") }

    // Ctrl-C cancels the test, and the script ends once it has cleaned up.
    _ = sockets.until_signal([:int, :term, :hup], forever, () => test_or_clean_up(edit switcher))
  }

  for wear in switcher.near_rated_life() { Console.print("replace {wear.connection}") }
}
```

**Without an answer time,** nothing is asked. A Switcher has the same calls, apart from `take_reading`, and the same cleanup.

```stet
import file_changes
import grants
import io
import lab/relays { Connection, Device, DeviceFile, Layout, Switcher }

fn main() {
  layout = Layout(["supply"], ["board"], settle_time: 10ms, rated_life: 1000, command_time: 2ms)
  var switcher = Switcher.open(layout, grants.writable("/var/lib/relay0", new_files: :default))

  // If the matrix is unplugged, `create` would make a plain file. `exists` misses a broken link.
  device: Path = "/dev/relay0"
  if io.stat(device) is none { fail io.error(device, :missing) }
  with Device = DeviceFile(file_changes.create(device)) {
    switcher.switch_to([Connection { row: "supply", column: "board" }])
    switcher.switch_to([])
  }
}
```

Both examples fail if nothing has the device's name when they check it, or it's a broken link. A plain file that's already there is taken for the device, so remove any that was left in its place.

Give each matrix one wear folder, and name it by its full path in all of its scripts. The folder's lock is what keeps two scripts from switching at once. It ends with its script, so wear.lock never needs removing. The folder may be a symbolic link, but opening fails if wear.txt or wear.lock is one.

**Scripts with different wear folders aren't kept apart,** so they can join two sources. Don't move the folder while a script runs, either. Once a call finds it or wear.lock removed or replaced, the script closes no relay and saves nothing until it opens a new Switcher, even if that's put back. But if it's away and back between two calls, or within one wait, the script won't notice, though another may have switched meanwhile.

| Call | What it does |
|-|-|
| `switch_to(wanted)` | Makes these connections and no others, and returns once they've settled. |
| `connect(connections)` | Makes these connections, and leaves the others. It opens nothing, and returns once they've settled. |
| `disconnect(connections)` | Breaks these connections, and leaves the others. It closes nothing, and returns once they've settled. It may name several rows of one column. |
| `plan(wanted)` | Returns the writes that `switch_to` would make, and the waits for them to settle. |
| `begin(wanted)` | Only breaks the old paths, so that you can set up instruments while they're dead. Its Transaction can't be dropped. |
| `commit(transaction)`, `roll_back(transaction)` | Makes the new paths, or the old ones again. |
| `take_reading()` | Asks the matrix, and lists every closed relay by its numbers. It moves nothing. |
| `connections()` | Lists what's connected, or returns none if that isn't known. |
| `wear()`, `wear_of(connection)` | Returns the counts of every relay, or of one. |
| `near_rated_life(percent = 90)` | Lists the relays that have used that much of their life, most worn first. |
| `record_replacement(connection)` | Sets a relay's counts to zero, when a new one has been put in. |

**`connect` never replaces a connection.** If another row has one of its columns, it's refused with `two_sources`, so disconnect that row first. Both calls may be used during a transaction, whose commit or rollback still leaves just its own set.

**With no answer time, switch before you connect.** A new script doesn't know what's closed, and nor does one whose call has failed, so `connect` fails with `ConnectionsUnknown` then. `disconnect` still works. It opens every relay that it's given, and sends the first open twice in case a line was cut short. The connections stay unknown.

**The device** gets the lines `ROUT:OPEN:ALL`, `ROUT:OPEN (@1!2)` and `ROUT:CLOS (@1!2)`, where 1 is the row and 2 the column. For another protocol, provide the port `Device` yourself, with a blocking write. With no answer time, a script's first switch begins by opening every relay, and so does the next one after a failure. A matrix that's reset or switched by hand isn't noticed then, so open a new Switcher after that.

**Give a command time if the link queues writes,** as a serial line does. It's the longest that one command takes to reach the matrix, once those before it have. It's zero if you leave it out, and if it's too short, a close can reach the matrix while an old path still conducts. Give it in all of a matrix's scripts, since each relies on the one before to have left at most one command on the link.

To work it out, multiply the bytes in your longest line by the bits for each byte, and divide by the baud rate. A byte takes 10 bits at 8N1, and one more for a parity bit or a second stop bit. `ROUT:CLOS (@2!2)` is 17 bytes with its newline, or 18 if the port adds a carriage return, so at 115200 baud that's 18 × 10 / 115200 = 1.6 ms. At 9600 baud it's 19 ms. Add any delay from a USB adapter or flow control, and round up.

A switch waits one command time after each command, and one more before `ROUT:OPEN:ALL`. So moving one relay takes two command times and two settle times, on a matrix of any size.

**A closure is `unconfirmed`** if its write failed, the script died just as it was to be sent, or the disk was still failing when the script ended. The true count is then between `closures` and `closures + unconfirmed`, and `near_rated_life` goes by the higher one.

**A wear file that's cut short or deleted between runs isn't noticed.** It gives lower counts, or zeros, and so does a mistyped folder.

**The demo,** demo/main.stet, uses a transaction. This runs it with your terminal as the matrix:

    stet build demo/main.stet -o tmp/demo
    tmp/demo "$(tty)" tmp/wear

## After a deadline or a cancel
A call that can move relays fails with `Interrupted` if it's stopped. It may leave relays closed, and a plain switch to nothing would be stopped too. **Switch to nothing inside `tasks.uncanceled(forever, …)`,** as `clean_up` does above, with or without an answer time. If the matrix is silent, that fails with a `DeviceError`, but only after it has opened every relay. It opens none while there's a new wear.lock in place of the script's own, since they may be another script's. Only a program's own code may call `tasks.uncanceled`, so a package has to leave the cleanup to its script.

You needn't allow it a time, since each of its waits has a limit of its own. But if something else will end the script, such as a grace period in `until_signal` other than `forever`, this is enough:

    5 × answer time + 3 × settle time + (columns + 3) × (command time + 1 ms) + 6 s

With no answer time, take that as zero. The 1 ms and the 6 s allow for the computer, and for a save that the stopped call had to finish. With 256 columns, an answer time of 2 s, a settle time of 30 ms and a command time of 20 ms, it comes to 22 s. A second Ctrl-C ends the script at once.

**Don't use `as_cleanup` for this.** It gives up 5 s after the deadline or the cancel, fails with `Interrupted`, and leaves the rest closed. That may be all of them, with a long answer time or a silent matrix.

## Reading back
The answer time is the longest from writing `ROUT:CLOS?` to having its whole answer, such as `(@1!2,3!4)`. Allow for the longest answer at your baud rate. Set a serial line to raw with no echo, as with `stty -F /dev/relay0 raw -echo`, or the matrix gets its own answers back. demo/readback.stet is a small command to try a matrix with.

A switch, or either half of a transaction, goes like this:
1. It asks, and plans from the answer, so wanted relays that are closed stay closed. If the answer has two rows on a column, or a relay outside the layout, it starts by opening everything.
2. If it opened any relay, it asks again once they've settled, before any close.
3. If it closed any, it asks again once they've settled. A close isn't counted if that finds its relay open.

If step 2 or 3 finds anything unexpected, the call sends nothing more. It fails with `WrongRelays`, which lists the `wrongly_closed` and the `wrongly_open`. A request that includes a welded relay can still succeed.

`connect` and `disconnect` ask first too, even in a new script, and the others that they leave are those in that answer. They ask again if they moved a relay, and fail with `WrongRelays` in the same way. They never open everything. While any column has two rows, `connect` is refused unless its list is empty, and `disconnect` can take a row off.

If an answer is late or can't be understood, the call fails with a `DeviceError`. It sends nothing more, except that a switch to no connections still opens every relay.

The first question after a restart or a failure waits for relays to settle and for any old answer to come, which is then thrown away. That takes the answer time, or a command time and a settle time if that's longer. A relay that's unexpectedly found open gets the settle time before any close, and before a `disconnect` of it returns. Otherwise a call goes on as soon as an answer is in.

`connections()` and `plan` go by the latest answer, and a rollback by its transaction's first answer. An answer that calls for opening everything counts as unknown.

For another protocol, provide the port `Readback` as well as `Device`. readback.stet says what its three operations have to do.

**Its limits:** closures by hand aren't counted. A matrix that only repeats what it was told can't show a weld, or a dead relay. If a write failed just before its newline, the matrix still obeys it when the next call ends that line, even if that's a reading, a `connect` or a `disconnect`.

## Testing your script
`FakeMatrix` records the commands in order, and notices if two sources are ever joined. It also answers, and its `lines` have the questions among the commands. It's in relays.fakes, which has ways to make it fail, such as `welded`, `dead` and `is_silent`. Give it a `link_time` to put it behind a link that takes that long for each command, and `arrivals` says when each one gets there. The worst case is a quick close after a slow open, so with `close_link_time: 0s`, even one moved relay shows a Switcher's command time that's too short. This tests the script above:

```stet
import lab/relays { Device, FakeMatrix, Readback, Relay, WrongRelays }
import sim
import system { FakeDisk }

with Device, Readback = FakeMatrix(release_time: 10ms, link_time: 2ms, close_link_time: 0s)
with Fs, Disk, FileInfo, FileControl = FakeDisk.new()

const supply = Relay { row: 1, column: 1 }
const generator = Relay { row: 2, column: 1 }

test "the supply is off the board before the generator is on it" {
  sim.set_max_delay(0ms)  // Otherwise the fake disk's delays could hide a wait that's too short.
  var switcher = start()
  test_board(edit switcher)

  expect Device.commands[..3] == [:close(supply), :open(supply), :close(generator)]
  expect not Device.has_joined_sources
}

test "the generator stays off the board if the supply's relay is welded" {
  Device.welded = Set.of([supply])
  var switcher = start()
  expect test_board(edit switcher) fails WrongRelays { .. }
  expect Device.closed.keys() == [supply]
}
```

## What's proved
These hold for a matrix and a request of any size. The proofs stop at the ports `Device` and `Readback`, and at the calls that read and write the wear file.

**Plans**
- In every plan, each open comes before each close, with a wait to settle between them.
- No step of a plan joins two sources on a column, whatever an earlier script left closed. That's so even if an opened relay conducts until the wait is over.
- A plan ends with just the wanted relays closed, and never closes one that's closed already. It waits after its last write.
- A plan to reach the current set is empty.

**Switching with no answer time**

A Switcher keeps its own record of the connections, and the rules for no answer time speak of that record. It's proved that carrying out a plan keeps the record right, across any mix of calls and failures. That no call skips its plan and just changes the record is only tested.
- A `switch_to` that succeeds leaves just the connections that it was asked for, and `connections()` lists just those. After a failure that may have moved a relay, they're unknown.
- Commands are only sent as the steps of a plan, in order. None is sent after a failed write, or a wait that was cut short.
- Each write is followed by a wait of one command time. After a failure or a restart, there's one before the first write too. A wait to settle lasts the settle time, and the steps have no other pauses, apart from the writes and saves themselves.
- A request is refused just when it has an unknown name or two rows on one column, and nothing is then sent. Any other request only fails if the device, a wait or the wear folder does.
- Asking for the connections that are known to be there sends nothing.
- `begin` closes nothing, and keeps the connections that were both there and wanted. `commit` leaves those that `begin` was asked for, and `roll_back` those that were known to be there before it.

**Switching with an answer time**
- A switch only closes wanted relays. It first has the matrix's word, during that call and since its last open, that every unwanted relay is open.
- A switch only succeeds if the matrix's last answer came after its last command, and is exactly what was asked for. A commit or a rollback is a switch.
- `begin` closes nothing, and only succeeds if the answer after its last command has nothing unwanted.
- A rollback asks for what its transaction's first answer showed, or for nothing if that called for opening everything.
- A refused switch or `begin` asks and sends nothing. After any other failed switch, `begin` or reading, the connections are unknown.
- Old input is thrown away before every question. After such a failure or a restart, the call first waits for relays to settle and for any old answer to come.
- A reading lists just the relays in its answer, sends no command and changes no count. The connections are then those relays, or unknown if they call for opening everything.

**Connecting and disconnecting**
- `connect` only sends closes, and `disconnect` only opens, and only for the relays that it was given. A relay that's known to be as asked gets no command.
- Neither succeeds until it has waited to settle after its last command.
- With no answer time, success adds the given connections, or takes them away, and leaves the rest. If the connections were unknown, `disconnect` has sent an open for each, and they stay unknown.
- With an answer time, a call only succeeds if the matrix's last answer shows the given connections made, or broken, and the rest as in its first answer. That last answer came once the relays had settled.
- `connect` only closes a relay on a column that's known to be free. With an answer time, the matrix has said during that call that the column is free, and that no column has two rows.
- `disconnect` is refused just for an unknown name. `connect` is only refused for an unknown name, two rows on a column, or unknown connections with no answer time. A refusal sends no command, and after any other failure the connections are unknown.

**Wear**
- A relay's count in memory goes up by one for each close that the device accepts, and `unconfirmed` does for each that fails. Only `record_replacement` resets them, and only for its own relay.
- With an answer time, a closure is taken back just when that call's check shows the relay open. If the call fails before it has that answer, the closure stays counted, even for a dead relay.
- No relay is closed and nothing is saved unless the wear folder's lock has passed a check during that call.
- Once a check has found the lock lost, no later call closes a relay or saves anything. Telling a loss from a passing fault is only tested.
- A close is saved as unconfirmed before it's sent. A save that succeeds has written and synced bytes that read back as just the counts in memory, however large they are.
- Opening a Switcher takes the lock, and then reads the counts from the wear file. They only start from zero if there's no such file, and it fails if it finds that file or the lock to be a symbolic link.
- A bad line in the file is refused, unless it's at the very end and too short to have been two records. That's taken for a write that a crash cut short. A line that's missing altogether isn't noticed.
- Each relay gets the totals in its latest record, so reading the records again counts nothing twice.
- `wear()` has every relay, and it and `wear_of` give each its own names and counts. `near_rated_life` lists just those that have reached the percentage.

## What's only tested
- The lines that `DeviceFile` and `ReadbackFile` write, how answers are read and thrown away, and `FakeMatrix`. Both files are also tried on a pseudo-terminal.
- With an answer time: that a switch, `connect` or `disconnect` succeeds on a working matrix, which lines it sends, what `WrongRelays` lists, and what happens with no answer. Those are compared with a model.
- That a ReadbackSwitcher uses the layout and the answer time that it's given, and that its `open`, `connections()`, `plan` and calls about wear work as a Switcher's do.
- That a late answer is refused, that an old one is never taken, and that a relay which is found open settles before a close, or before a `disconnect` of it returns.
- That a call which is stopped fails with `Interrupted`, wherever that falls, and that a real disk failure doesn't.
- That the cleanup above opens every relay after a deadline or a cancel, and within the time that's given for it. The example is also stopped by a real Ctrl-C, with a silent matrix.
- That a `disconnect` from an unknown state gets past a line that was cut short.
- That the waits make each open arrive a settle time before any later close, and how long a whole call takes. That's tested on simulated links of uneven speed, with deadlines, failed writes and kills.
- That records are appended to the file that was saved, that the disk holds what it was given, and so that counts survive a crash. That's tested with simulated disk faults, crashes, torn or garbled writes and power cuts, and with real kills.
- That after a deadline or one disk fault, a restart has just the counts that the script had.
- That a save leaves every count in the wear file, even if something else has moved or changed it.
- That the checksum notices damage. Damage to just the file's last record looks like a torn write.
- That scripts which share a wear folder take turns. That one whose lock is removed notices, has no switch succeed even if it's put back, and leaves the next one's relays and counts alone. A write that's already under way at that moment can't be stopped.
- That a Transaction can't be dropped or used twice, and a Switcher can't be copied. The compiler enforces those, and a test has it refuse such scripts.
- That a wear folder may be a link, and that a refused link is left as it is.
- That the examples here and the demos fail, and create no device, if the matrix is unplugged.
- That the examples here work in a program that gives the package only the grants above, and that scripts with no answer time need nothing new.
- Which layouts are refused, what a refusal says, and the order of the lists that are returned.

That a count doesn't overflow 63 bits is checked at run time.

It hasn't been run on a real matrix. All of the above assumes that the link keeps commands in order and takes at most the command time for each, that the device obeys each within the settle time of its arrival, that a Switcher keeps the same device, and that nothing else switches or resets it. That includes a script's own calls of `Device.send`. With an answer time, that only has to hold during each call, but the answers have to be true, and a leftover one has to come within the answer time or before the next call starts.
