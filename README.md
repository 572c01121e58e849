# relays
This package switches a relay matrix for test scripts, and keeps its sources from being joined. A script asks for a set of connections, and the package opens the old paths and lets them settle before it closes any new one. It can read the relays back, to check that they really moved. It also counts each relay's closures in a file, so technicians know which are due for replacement.

Rows are sources, and columns are what they feed. A row may feed several columns, but a column takes one row at a time.

It hasn't been run on a real matrix, so read its [limits](#limits) before you connect one.

## Try it without a matrix
The demo, demo/main.stet, puts a supply on a board, and then puts a generator on the board and a scope instead. Run this in the package's folder, where a plain file stands in for the matrix:

```sh
stet build demo/main.stet -o tmp/demo
touch tmp/matrix
tmp/demo tmp/matrix tmp/wear
cat tmp/matrix
```

The demo prints the counts, which go up each time that you run it, and `cat` shows what the matrix was sent. `1!2` means row 1 and column 2.

```text
supply to board: 1 closures, 0 unconfirmed
supply to scope: 0 closures, 0 unconfirmed
generator to board: 1 closures, 0 unconfirmed
generator to scope: 1 closures, 0 unconfirmed

ROUT:OPEN:ALL
ROUT:CLOS (@1!1)
ROUT:OPEN (@1!1)
ROUT:CLOS (@2!1)
ROUT:CLOS (@2!2)
ROUT:OPEN (@2!1)
ROUT:OPEN (@2!2)
```

## Write a script
Add the package with `stet add DIR lab/relays`, and put `may use files, Timer, Clock, tasks` below its entry in package.stet. Only the fake matrix uses Clock, and only reading back uses `tasks`. If your program has limits, they need `may edit /dev/relay0, /var/lib/relay0`.

```stet
import file_changes
import grants
import io
import lab/relays { Connection, Device, DeviceFile, Layout, Switcher }

fn main() {
  // Name every row and column, in the device's order.
  rows: List<Text> = ["supply", "generator"]
  layout = Layout(rows, ["board"], settle_time: 10ms, rated_life: 1_000_000, command_time: 2ms)
  var switcher = Switcher.open(layout, grants.writable("/var/lib/relay0", new_files: :default))

  // If the matrix is unplugged, `create` would make a plain file. `exists` misses a broken link.
  device: Path = "/dev/relay0"
  if io.stat(device) is none { fail io.error(device, :missing) }
  with Device = DeviceFile(file_changes.create(device)) {
    switcher.switch_to([Connection { row: "supply", column: "board" }])
    switcher.switch_to([Connection { row: "generator", column: "board" }])
    switcher.switch_to([])
  }

  for wear in switcher.near_rated_life() { Console.print("replace {wear.connection}") }
}
```

/var/lib/relay0 is the wear folder. It holds the counts in wear.txt, and its lock, wear.lock, keeps two scripts from switching at once. The lock ends with its script, so it never needs removing.

| Call | What it does |
|-|-|
| `switch_to(wanted)` | Makes these connections and no others. |
| `connect(connections)` | Makes these and leaves the others. It's refused if another row has one of their columns. |
| `disconnect(connections)` | Breaks these and leaves the others. |
| `begin(wanted)` | Only breaks the old paths, so that you can set up instruments while they're dead. It returns a Transaction, which can't be dropped. |
| `commit(transaction)`, `roll_back(transaction)` | Makes the new paths, or the old ones again. |
| `plan(wanted)` | Returns the writes that `switch_to` would make, and the waits for them to settle. |
| `connections()` | Lists what's connected, or returns none if that isn't known. |
| `wear()`, `wear_of(connection)` | Returns the counts of every relay, or of one. |
| `near_rated_life(percent = 90)` | Lists the relays that have used that much of their life, most worn first. |
| `record_replacement(connection)` | Sets a relay's counts to zero, when a new one has been put in. |

Each call that moves relays returns once they've settled. A Switcher doesn't know what's closed in a new script, or after a failure. Its next switch then begins by opening every relay, and until then `connect` fails with `ConnectionsUnknown`.

For a matrix with another protocol, provide the port `Device` yourself, with a blocking write. To read it back, also provide `Readback`, which readback.stet describes.

## Read the relays back
If you give the layout an answer time, you get a ReadbackSwitcher, which has the same calls. It asks the matrix `ROUT:CLOS?` at the start of each call that can move relays, and plans from the answer, so wanted relays that are closed stay closed. If the answer has two rows on a column, or a relay outside the layout, a switch starts by opening everything. It asks again after its opens, and after its closes. `take_reading()` just asks, and lists every closed relay.

If a relay isn't where it should be, the call sends nothing more, and fails with `WrongRelays`, which lists the `wrongly_closed` and the `wrongly_open`. If an answer is late or can't be understood, the call fails with a `DeviceError`. Set a serial line to raw with no echo, as with `stty -F /dev/relay0 raw -echo`, or the matrix gets its own answers back. demo/readback.stet is a small command to try a matrix with.

This script reads back, and also cleans up if it's stopped:

```stet
import file_changes
import grants
import io
import lab/relays { Connection, Device, Layout, Readback, ReadbackFile, ReadbackSwitcher }
import sockets
import tasks

fn start() -> ReadbackSwitcher {
  rows: List<Text> = ["supply", "generator"]
  columns: List<Text> = ["board", "scope"]
  layout = Layout(rows, columns, settle_time: 10ms, rated_life: 1_000_000, command_time: 2ms)
  wear_folder = grants.writable("/var/lib/relay0", new_files: :default)
  ReadbackSwitcher.open(layout.with_answer_time(100ms), wear_folder)
}

fn test_board(edit switcher: ReadbackSwitcher) {
  switcher.switch_to([Connection { row: "supply", column: "board" }])
  switcher.switch_to([Connection { row: "generator", column: "board" }])
  look_at_the_signal(edit switcher)
  switcher.switch_to([])
}

// It doesn't need to know what else is connected.
fn look_at_the_signal(edit switcher: ReadbackSwitcher) {
  probe = [Connection { row: "generator", column: "scope" }]
  switcher.connect(probe)
  Console.print("the scope is on the generator")
  switcher.disconnect(probe)
}

// Opens every relay, even after a deadline or a cancel, however long that takes.
fn clean_up(edit switcher: ReadbackSwitcher) {
  tasks.uncanceled(forever, () => switcher.switch_to([]))
}

fn test_or_clean_up(edit switcher: ReadbackSwitcher) {
  tasks.limit_waits(1m, () => test_board(edit switcher)) catch e {
    clean_up(edit switcher) catch problem { Log.line("while opening the relays: {problem}") }
    fail e
  }
}

fn main() {
  var switcher = start()

  // Open it to read first. If the matrix is unplugged, `create` would make a plain file there.
  device: Path = "/dev/relay0"
  input = io.open(device)
  with Device, Readback = ReadbackFile(file_changes.create(device), input) {
    for relay in switcher.take_reading() { Console.print("{relay} was left closed") }

    // Ctrl-C cancels the test, and the script ends once it has cleaned up.
    _ = sockets.until_signal([:int, :term, :hup], forever, () => test_or_clean_up(edit switcher))
  }
}
```

## Clean up after a deadline or a cancel
A call that can move relays fails with `Interrupted` if it's stopped. It may leave relays closed, and a plain switch to nothing would be stopped too. **Switch to nothing inside `tasks.uncanceled(forever, …)`,** as `clean_up` does above, with either kind of switcher. If the matrix is silent, that fails with a `DeviceError`, but only after it has opened every relay. Only a program's own code may call `tasks.uncanceled`, so a package has to leave the cleanup to its script.

**Don't use `as_cleanup` for this.** It gives up 5 s after the deadline or the cancel, and leaves the rest closed. That may be all of them, with a long answer time or a silent matrix.

## Work out the times
**The settle time** is how long a relay may still be moving after its command has reached the matrix.

**The command time** is the longest that one command takes to reach the matrix, once those before it have. It's zero if you leave it out, so give it if the link queues writes, as a serial line does. Multiply the bytes in your longest line by the bits for each byte, and divide by the baud rate. A byte takes 10 bits at 8N1, and one more for a parity bit or a second stop bit. `ROUT:CLOS (@2!2)` is 17 bytes with its newline, or 18 if the port adds a carriage return, so at 115200 baud that's 18 × 10 / 115200 = 1.6 ms. At 9600 baud it's 19 ms. Add any delay from a USB adapter or flow control, and round up.

A switch waits one command time after each command, and one more before a Switcher's `ROUT:OPEN:ALL`. So moving one relay takes two command times and two settle times, and any questions, on a matrix of any size.

**The answer time** is the longest from writing `ROUT:CLOS?` to having its whole answer, such as `(@1!2,3!4)`. Allow for the longest answer at your baud rate.

**The cleanup** needs no time of its own, since each of its waits has a limit. But if something else will end the script, such as a grace period in `until_signal` other than `forever`, this is enough:

    5 × answer time + 3 × settle time + (columns + 3) × (command time + 1 ms) + 6 s

With no answer time, take that as zero. The 1 ms and the 6 s allow for the computer, and for a save that the stopped call had to finish. With 256 columns, an answer time of 2 s, a settle time of 30 ms and a command time of 20 ms, it comes to 22 s.

## Test your script
`FakeMatrix` records the commands and questions in order, and notices if two sources are ever joined. relays.fakes describes its ways to fail, such as `welded`, `dead` and `is_silent`. Give it a `link_time` to put it behind a slow link. The worst case is a quick close after a slow open, so with `close_link_time: 0s`, even one moved relay shows a Switcher's command time that's too short, within the limits below. This tests the script that reads back:

```stet
import lab/relays { Device, FakeMatrix, Readback, Relay, WrongRelays }
import sim
import system { FakeDisk }

with Device, Readback = FakeMatrix(release_time: 10ms, link_time: 2ms, close_link_time: 0s)
with Fs, Disk, FileInfo, FileControl = FakeDisk.new()

const supply = Relay { row: 1, column: 1 }
const generator = Relay { row: 2, column: 1 }

test "the supply is off the board before the generator is on it" {
  sim.set_max_delay(0ms)  // Otherwise the fake disk's delays could hide a wait that's too short.
  var switcher = start()
  test_board(edit switcher)

  expect Device.commands[..3] == [:close(supply), :open(supply), :close(generator)]
  expect not Device.has_joined_sources
}

test "the generator stays off the board if the supply's relay is welded" {
  Device.welded = Set.of([supply])
  var switcher = start()
  expect test_board(edit switcher) fails WrongRelays { .. }
  expect Device.closed.keys() == [supply]
}
```

## Limits
**The link and the matrix**
- The link has to keep commands in order, and the matrix has to obey each within the settle time of its arrival. A switcher has to keep the same device.
- If the command time is too short, a close can reach the matrix while an old path still conducts. Give it in all of a matrix's scripts, since each relies on the one before to have left at most one command on the link.
- A line that takes no more output hangs a call, even past a deadline. That includes the cleanup.
- A plain file that has the device's name is taken for the device, so remove any that was left there. The scripts above do fail if nothing has that name when they check it, or it's a broken link.
- With no answer time, nothing else may switch or reset the matrix, and that includes a script's own calls of `Device.send`. It isn't noticed, so open a new Switcher afterward. With an answer time, that only applies during a call.

**Reading back**
- The answers have to be true. A matrix that only repeats what it was told can't show a welded or a dead relay.
- An answer that's left over from a failed call or a killed script can be taken for a new one, unless it comes within the answer time or before the next call starts.
- If a write failed just before its newline, the matrix still obeys it when the next call ends that line, even if that's a reading, a `connect` or a `disconnect`.

**The wear folder**
- Scripts with different wear folders aren't kept apart, so they can join two sources. Give each matrix one folder, and name it by its full path in all of its scripts.
- Don't move the folder while a script runs. Once a call finds it or wear.lock removed or replaced, the script closes no relay and saves nothing until it opens a new Switcher, though a write that's already under way can't be stopped. If it's away and back between two calls, or within one wait, the script won't notice, though another may have switched meanwhile.
- The folder may be a symbolic link, but opening fails if wear.txt or wear.lock is one.

**The counts**
- A closure is `unconfirmed` if its write failed, the script died just as it was to be sent, or the disk was still failing when the script ended. The true count is then between `closures` and `closures + unconfirmed`, and `near_rated_life` goes by the higher one.
- Closures by hand aren't counted. A dead relay's close is counted, unless the answer after it comes and shows the relay open.
- A wear file that's deleted, cut short or missing a line gives lower counts without a word, and so does a mistyped folder. Damage to just its last record is taken for a write that a crash cut short.

**Scripts and their tests**
- The cleanup opens nothing while there's a new wear.lock in place of the script's own, since the relays may be another script's. A second Ctrl-C ends a script at once.
- Nothing stops a Transaction from being finished on another Switcher.
- Simulated waits are rounded up to whole milliseconds. So `FakeMatrix` can pass a command time that's short by less than 1 ms, and can miss an answer that's just in time.

## What's proved
These hold for a matrix and a request of any size, within the limits above. The proofs stop at the ports `Device` and `Readback`, and at the calls that read and write the wear file.

**A plan never joins two sources,** whatever an earlier script left closed. All of its opens come before its closes, with a wait to settle between them and another at the end. It leaves just the wanted relays closed, and it's empty if that's so already.

**A Switcher only sends the steps of a plan,** in order, with a command time after each write, and it stops at the first that fails. It keeps its own record of the connections. After a switch that succeeds, that has just those that were asked for, and after a failure that may have moved a relay, they're unknown. A switch is refused just for an unknown name or two rows on a column, and otherwise only fails if the device, a wait or the wear folder does. Carrying out a plan keeps the record true to the relays. That no call skips its plan and just changes the record is only tested.

**A ReadbackSwitcher goes by the matrix's word.** A switch only closes wanted relays, and only once the matrix has said, since the last open, that every other is open. It only succeeds if the answer after its last command is exactly what was asked for. Input is thrown away before each question, and after a failure or a restart there's first a wait for any old answer.

**With either, `connect` and `disconnect` only move the relays that they're given.** `connect` only closes them, on columns that are known to be free, and `disconnect` only opens them. `begin` closes nothing, a commit switches to what `begin` was asked for, and a rollback to what was known to be there before it.

**Each close is counted once.** It's saved as unconfirmed before it's sent, and counted when the device accepts it. It's taken back just when the answer after it shows the relay open. A save that succeeds has synced bytes that read back as just the counts in memory, and reading its records again counts nothing twice. A bad line is refused, unless it's at the very end and too short to have been two records. The reports give each relay its own counts.

**No relay is closed and nothing is saved without the lock.** It has to have passed a check during that call, and never to have been found lost. Telling a loss from a passing fault is only tested.

That a count doesn't overflow 63 bits is checked at run time.

## What's only tested
- The timing is tested on simulated links of uneven speed: that each open arrives a settle time before any later close, and how long a call takes.
- A ReadbackSwitcher is compared with a model, for when it succeeds, which lines it sends and what it reports. Other tests cover its use of the times that it's given, late and old answers, and the wait for a relay that's found open.
- That counts survive a restart is tested with simulated disk faults, torn writes and power cuts, with files that are changed during a run, and with real kills. So is the checksum's noticing damage.
- That scripts which share a folder take turns, and that one which loses its lock leaves the next one alone, is tested with several at once.
- That a stopped call fails with `Interrupted`, and that the cleanup then opens every relay in the time given above, is tested with stops at generated moments. The example is also stopped by a real Ctrl-C.
- The lines that are written and read, even after one that was cut short, are tested on fakes and on a pseudo-terminal.
- Tests also cover `FakeMatrix`, which layouts are refused, the wording of errors, the order of lists, the examples here and their grants, and that the compiler refuses to drop or reuse a Transaction or to copy a Switcher.
