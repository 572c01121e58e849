// A test script for a small bench. It powers a board, feeds it a signal instead, and then reports
// the wear on the relays.

import file_changes
import grants
import io
import relays { Connection, Device, DeviceFile, Layout, Switcher }

fn main() -> u8 {
  [device_name, wear_folder] = Env.args() else return io.report(2, "usage: demo DEVICE WEAR_FOLDER")

  // The rated life is tiny, so that a few runs reach it.
  rows: List<Text> = ["supply", "generator"]
  layout = Layout(rows, ["board", "scope"], settle_time: 10ms, rated_life: 5, command_time: 2ms)
  var switcher = Switcher.open(layout, grants.writable("{wear_folder}", new_files: :default))

  // If the matrix is unplugged, `create` would make a plain file. `exists` misses a broken link.
  device: Path = "{device_name}"
  if io.stat(device) is none { fail io.error(device, :missing) }
  with Device = DeviceFile(file_changes.create(device)) { test_board(edit switcher) }

  for wear in switcher.wear() {
    Console.print("{wear.connection}: {wear.closures} closures, {wear.unconfirmed} unconfirmed")
  }

  for wear in switcher.near_rated_life() {
    Console.print("replace the relay at row {wear.relay.row}, column {wear.relay.column}")
  }

  0
}

fn test_board(edit switcher: Switcher) {
  switcher.switch_to([Connection { row: "supply", column: "board" }])

  transaction = switcher.begin([
    Connection { row: "generator", column: "board" },
    Connection { row: "generator", column: "scope" },
  ])

  // The supply is off the board now, and the generator isn't on it yet.
  if set_up_generator() {
    switcher.commit(take transaction)
  } else {
    switcher.roll_back(take transaction)
  }

  switcher.switch_to([])
}

// A real script would talk to its instrument here.
fn set_up_generator() -> Bool { true }
