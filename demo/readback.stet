// Lists the closed relays of a 4 x 4 matrix, or makes or breaks the connections that it's given,
// such as r1:c2.

import file_changes
import grants
import io
import relays { Connection, Device, Layout, Readback, ReadbackFile, ReadbackSwitcher }

const usage =
  "usage: readback DEVICE WEAR_FOLDER (look | (switch | connect | disconnect) [ROW:COLUMN ...])"

type Verb = look | switch | connect | disconnect

fn main() -> u8 {
  args = Env.args()
  [device_name, wear_folder, word, ..] = args else return io.report(2, usage)
  verb = Verb.from_name("{word}") else return io.report(2, usage)

  var wanted = List<Connection>()
  for arg in args[3..] {
    text = "{arg}"
    (row, some(column)) = text.cut(':') else return io.report(2, usage)
    wanted.push(Connection { row, column })
  }

  rows: List<Text> = ["r1", "r2", "r3", "r4"]
  columns: List<Text> = ["c1", "c2", "c3", "c4"]
  layout = Layout(rows, columns, settle_time: 30ms, rated_life: 1_000_000, command_time: 20ms)
  folder = grants.writable("{wear_folder}", new_files: :default)
  var switcher = ReadbackSwitcher.open(layout.with_answer_time(500ms), folder)

  // Opening it to read comes first, and fails if it's unplugged. `create` would make a plain file.
  device: Path = "{device_name}"
  input = io.open(device)
  with Device, Readback = ReadbackFile(file_changes.create(device), input) {
    match verb {
      :look => {
        for relay in switcher.take_reading() { Console.print("{relay.row}!{relay.column}") }
        return 0
      }
      :switch => switcher.switch_to(wanted)
      :connect => switcher.connect(wanted)
      :disconnect => switcher.disconnect(wanted)
    }
  }

  for wear in switcher.wear() {
    if wear.closures > 0 { Console.print("{wear.connection}: {wear.closures} closures") }
  }

  0
}
