// How the matrix is asked which relays are closed, and the provider that asks through its file.

part of relays

// Provide this beside `Device` for a matrix that speaks another protocol. The package sets the time
// limits, so return `:canceled` if a wait is cut short.
pub port Readback {
  // Ends any line that a killed script or a failed write cut short. The matrix may act on that
  // line, so this comes before the wait for it to settle, and not with the question.
  end_line() fails DeviceError

  // Throws away all that has arrived and hasn't been read, even part of an answer.
  discard_input() within forever -> done | failed(DeviceError)

  // Asks which relays are closed, and waits for the whole answer.
  ask() within forever -> closed(List<Relay>) | failed(DeviceError)
}

// A device file can't be read without waiting, so this is how long it's given to show any input.
const listen_time = 1ms

// Provides both `Device` and `Readback`, in SCPI.
pub type ReadbackFile { output: DeviceFile, input: io.File, bytes_read: Size = 0 }

// A device is opened twice, once to write and once to read.
pub fn ReadbackFile.new(take output: io.File, take input: io.File) -> ReadbackFile {
  ReadbackFile { output: DeviceFile(output), input }
}

pub ReadbackFile is Device {
  fn send(self, command: Command) fails DeviceError uses files { @output.write(scpi_line(command)) }
}

pub ReadbackFile is Readback {
  fn end_line(self) fails DeviceError uses files { @output.write("\n") }

  fn discard_input(edit self) -> Readback.discard_input uses files.read, tasks {
    while not tasks.is_canceled() {
      _ = tasks.limit_waits(listen_time, () => @next_chunk()) catch e {
        match e.reason {
          :busy => return :done
          :canceled => continue  // The time ran out before the read began, so input may be waiting.
          else => return :failed(no_answer("{e}"))
        }
      }
    }

    :canceled
  }

  fn ask(edit self) -> Readback.ask uses files, tasks {
    @output.write("ROUT:CLOS?\n") catch e { return :failed(e) }
    line = @next_line() catch e {
      return if tasks.is_canceled() { :canceled } else { :failed(no_answer("{e}")) }
    }

    relays = parse_answer(line) else return :failed(
      no_answer("\"{line.utf8_lossy().first_bytes(80)}\" isn't a list of relays")
    )

    :closed(relays)
  }
}

// Reads until a line has ended. Anything that came with it is kept, and so makes it unreadable.
fn ReadbackFile.next_line(edit self) -> List<u8> fails io.Error {
  var line = List<u8>()
  loop {
    chunk = @next_chunk()
    part = if line.is_empty() { chunk.trim_start() } else { chunk[..] }
    line.extend(part)
    if part.has('\n') or part.has('\r') { return copy line.trim_end() }
  }
}

fn ReadbackFile.next_chunk(edit self) -> List<u8> fails io.Error {
  var chunk = List<u8>()
  if not @input.read_more(@bytes_read, edit chunk) { fail @input.error(:closed) }
  @bytes_read += chunk.size
  chunk
}

// Reads an answer such as `(@1!2,3!4)`, or `(@)`.
fn parse_answer(line: [u8]) -> List<Relay>? {
  list = try (try line.strip_prefix("(@")).strip_suffix(")")
  if list.is_empty() { return [] }

  var relays = List<Relay>()
  for item in list.split(',') {
    (row, column) = item.cut('!')
    relays.push(Relay { row: try parse_number(row), column: try parse_number(try column) })
  }

  relays
}

fn parse_number(digits: [u8]) -> Int? {
  if digits.all(byte => byte.is_digit()) { digits.to_int() } else { none }
}
