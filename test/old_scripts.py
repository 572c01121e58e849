#!/usr/bin/env python3
"""Checks that scripts with no answer time need no new grant, port, case or failure."""

import pathlib
import subprocess
import tempfile

# This was README's example before the matrix could be asked.
SCRIPT = """\
import file_changes
import grants
import io
import lab/relays { Connection, Device, DeviceFile, Layout, Switcher }

fn start() -> Switcher {
  // Name every row and column, in the device's order.
  rows: List<Text> = ["supply", "generator"]
  columns: List<Text> = ["board", "scope"]
  layout = Layout(rows, columns, settle_time: 10ms, rated_life: 1_000_000, command_time: 2ms)
  Switcher.open(layout, grants.writable("/var/lib/relay0", new_files: :default))
}

fn test_board(edit switcher: Switcher) {
  switcher.switch_to([Connection { row: "supply", column: "board" }])
  switcher.switch_to([Connection { row: "generator", column: "board" }])
  switcher.switch_to([])
}

fn main() {
  var switcher = start()

  // If the matrix is unplugged, `create` would make a plain file in its place.
  device: Path = "/dev/relay0"
  if not io.exists(device) { fail io.error(device, :missing) }
  with Device = DeviceFile(file_changes.create(device)) { test_board(edit switcher) }

  for wear in switcher.near_rated_life() { Console.print("replace {wear.connection}") }
}
"""

TESTS = """\
import lab/relays { Device, FakeMatrix, Relay }
import sim
import system { FakeDisk }

with Device = FakeMatrix(release_time: 10ms, link_time: 2ms, close_link_time: 0s)
with Fs, Disk, FileInfo, FileControl = FakeDisk.new()

test "the supply is off the board before the generator is on it" {
  sim.set_max_delay(0ms)  // Otherwise the fake disk's delays could hide a wait that's too short.
  var switcher = start()
  test_board(edit switcher)

  (supply, generator) = (Relay { row: 1, column: 1 }, Relay { row: 2, column: 1 })
  expect Device.commands[1..4] == [:close(supply), :open(supply), :close(generator)]
  expect not Device.has_joined_sources
}
"""

# It names each command, step, failure and port, so a new one would stop it from compiling.
OWN_PROTOCOL = """\
import grants
import io
import lab/relays {
  Command, Connection, Device, DeviceError, Interrupted, Layout, LayoutError, Refusal, Step, Switcher,
}

type Printer {}

Printer is Device {
  fn send(self, command: Command) fails DeviceError {
    match command {
      :open_all => Console.print("RESET")
      :open(relay) => Console.print("OFF {relay.row}")
      :close(relay) => Console.print("ON {relay.row}")
    }
  }
}

pub fn is_wait(step: Step) -> Bool {
  match step {
    :send(_) => false
    :settle => true
  }
}

pub fn is_about_names(error: LayoutError) -> Bool {
  match error {
    :repeated_row(_) | :repeated_column(_) => true
    :settle_time_not_positive | :rated_life_not_positive | :command_time_negative => false
  }
}

fn run(edit switcher: Switcher) fails Refusal | DeviceError | Interrupted | io.Error
    uses Device, Timer, files {
  switcher.switch_to([Connection { row: "a", column: "x" }])
  switcher.commit(switcher.begin([Connection { row: "b", column: "x" }]))
}

fn main() {
  layout = Layout(["a", "b"], ["x"], 1ms, 1000)
  var switcher = Switcher.open(layout, grants.writable("wear"))
  with Device = Printer {} { run(edit switcher) }
}
"""

package = pathlib.Path.cwd()

with tempfile.TemporaryDirectory() as folder:
    app = pathlib.Path(folder)

    def stet(*args):
        run = subprocess.run(["stet", *args], cwd=app, capture_output=True, text=True)
        return run.returncode, run.stdout + run.stderr

    code, output = stet("new", ".", "tool", "empty")
    assert code == 0, output

    # This asks for the grants, which come next.
    _, added = stet("add", package, "lab/relays")
    grants = (app / "package.stet").read_text()
    grants = grants.replace("may run nothing", "may edit /dev/relay0, /var/lib/relay0, ./wear")
    (app / "package.stet").write_text(grants.rstrip() + "\n  may use files, Timer, Clock\n")

    (app / "src/main.stet").write_text(SCRIPT)
    (app / "src/main.tests").write_text(TESTS)
    code, output = stet("test")
    assert code == 0, added + output

    (app / "src/main.stet").write_text(SCRIPT.replace("command_time: 2ms", "command_time: 1ms"))
    code, output = stet("test")
    assert code == 1 and "expect not Device.has_joined_sources" in output, output

    (app / "src/main.tests").unlink()
    (app / "src/main.stet").write_text(OWN_PROTOCOL)
    code, output = stet("run", "src/main.stet")
    assert code == 0 and "RESET\nON 1\nOFF 1\nON 2\n" in output, output
