#!/usr/bin/env python3
"""Checks that scripts with no answer time need no new grant, port, case or failure."""

import tempfile

from app import App

# This was README's example before the matrix could be asked.
SCRIPT = """\
import file_changes
import grants
import io
import lab/relays { Connection, Device, DeviceFile, Layout, Switcher }

fn start() -> Switcher {
  // Name every row and column, in the device's order.
  rows: List<Text> = ["supply", "generator"]
  columns: List<Text> = ["board", "scope"]
  layout = Layout(rows, columns, settle_time: 10ms, rated_life: 1_000_000, command_time: 2ms)
  Switcher.open(layout, grants.writable("/var/lib/relay0", new_files: :default))
}

fn test_board(edit switcher: Switcher) {
  switcher.switch_to([Connection { row: "supply", column: "board" }])
  switcher.switch_to([Connection { row: "generator", column: "board" }])
  switcher.switch_to([])
}

fn main() {
  var switcher = start()

  // If the matrix is unplugged, `create` would make a plain file in its place.
  device: Path = "/dev/relay0"
  if not io.exists(device) { fail io.error(device, :missing) }
  with Device = DeviceFile(file_changes.create(device)) { test_board(edit switcher) }

  for wear in switcher.near_rated_life() { Console.print("replace {wear.connection}") }
}
"""

TESTS = """\
import lab/relays { Device, FakeMatrix, Relay }
import sim
import system { FakeDisk }

with Device = FakeMatrix(release_time: 10ms, link_time: 2ms, close_link_time: 0s)
with Fs, Disk, FileInfo, FileControl = FakeDisk.new()

test "the supply is off the board before the generator is on it" {
  sim.set_max_delay(0ms)  // Otherwise the fake disk's delays could hide a wait that's too short.
  var switcher = start()
  test_board(edit switcher)

  (supply, generator) = (Relay { row: 1, column: 1 }, Relay { row: 2, column: 1 })
  expect Device.commands[1..4] == [:close(supply), :open(supply), :close(generator)]
  expect not Device.has_joined_sources
}
"""

# It names each command, step, failure and port, so a new one would stop it from compiling.
OWN_PROTOCOL = """\
import grants
import io
import lab/relays {
  Command, Connection, Device, DeviceError, Interrupted, Layout, LayoutError, Refusal, Step, Switcher,
}

type Printer {}

Printer is Device {
  fn send(self, command: Command) fails DeviceError {
    match command {
      :open_all => Console.print("RESET")
      :open(relay) => Console.print("OFF {relay.row}")
      :close(relay) => Console.print("ON {relay.row}")
    }
  }
}

pub fn is_wait(step: Step) -> Bool {
  match step {
    :send(_) => false
    :settle => true
  }
}

pub fn is_about_names(error: LayoutError) -> Bool {
  match error {
    :repeated_row(_) | :repeated_column(_) => true
    :settle_time_not_positive | :rated_life_not_positive | :command_time_negative => false
  }
}

fn run(edit switcher: Switcher) fails Refusal | DeviceError | Interrupted | io.Error
    uses Device, Timer, files {
  switcher.switch_to([Connection { row: "a", column: "x" }])
  switcher.commit(switcher.begin([Connection { row: "b", column: "x" }]))
}

fn main() {
  layout = Layout(["a", "b"], ["x"], 1ms, 1000)
  var switcher = Switcher.open(layout, grants.writable("/var/lib/relay0"))
  with Device = Printer {} { run(edit switcher) }
}
"""

with tempfile.TemporaryDirectory() as folder:
    app = App(folder, grants="files, Timer, Clock")
    app.write("src/main.stet", SCRIPT)
    app.write("src/main.tests", TESTS)
    app.stet("test")

    app.write("src/main.stet", SCRIPT.replace("command_time: 2ms", "command_time: 1ms"))
    output = app.stet("test", code=1)
    assert "expect not Device.has_joined_sources" in output, output

    (app.folder / "src/main.tests").unlink()
    app.write("src/main.stet", OWN_PROTOCOL)
    output = app.stet("run", "src/main.stet")
    assert "RESET\nON 1\nOFF 1\nON 2\n" in output, output
