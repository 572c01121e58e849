// The matrix's device, and the provider that writes to its file.

part of relays

// Write a provider of your own for a matrix that speaks another protocol.
pub port Device {
  // A command that fails may or may not have been carried out.
  send(command: Command) fails DeviceError
}

pub data DeviceError { reason: Text }

DeviceError is Shown {
  fn text(self) -> Text {
    if @reason.starts_with(no_answer_prefix) { return @reason }

    "can't write to the matrix: {@reason}"
  }
}

// Scripts build DeviceErrors and take them apart, so a new field for this would break them.
const no_answer_prefix = "no answer from the matrix: "

fn no_answer(reason: Str) -> DeviceError { DeviceError { reason: "{no_answer_prefix}{reason}" } }

// Sends each command as a line of SCPI. A package can't open a device, so the script does that.
pub type DeviceFile { file: io.File }

pub fn DeviceFile.new(take file: io.File) -> DeviceFile { DeviceFile { file } }

pub DeviceFile is Device {
  fn send(self, command: Command) fails DeviceError uses files { @write(scpi_line(command)) }
}

fn DeviceFile.write(self, line: Str) {
  @file.add(line) catch e { fail DeviceError { reason: "{e}" } }
}

// `open_all` may be the first thing that's written after a failure or a restart. So it starts with
// a newline, or the device could take it for the rest of a line that was cut short, and open
// nothing.
fn scpi_line(command: Command) -> Text {
  match command {
    :open_all => "\nROUT:OPEN:ALL\n"
    :open(relay) => "ROUT:OPEN (@{relay.row}!{relay.column})\n"
    :close(relay) => "ROUT:CLOS (@{relay.row}!{relay.column})\n"
  }
}
