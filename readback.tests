import file_changes
import system { FakeDisk }

// A plain file stands in for each direction of the device.
with Fs, Disk, FileInfo, FileControl = FakeDisk.new()

fn file_with(received: Str) -> ReadbackFile {
  io.save("answers", received)
  ReadbackFile(file_changes.create("matrix"), io.open("answers"))
}

test "commands and questions reach the file as lines of SCPI" {
  with Device, Readback = file_with("") {
    Readback.end_line()
    Device.send(:close(Relay { row: 2, column: 13 }))
    _ = Readback.ask()
  }

  expect Fs.files["matrix"].utf8_lossy() == "\nROUT:CLOS (@2!13)\nROUT:CLOS?\n"
}

test "an answer's line may have a carriage return, and blank lines before it" {
  with Readback = file_with("{each("", "\n", "\r\n")}(@3!4,1!2){each("\n", "\r\n", "\r")}") {
    expect Readback.ask() == :closed([Relay { row: 3, column: 4 }, Relay { row: 1, column: 2 }])
  }
}

test "an answer is read as the relays that it lists" (pairs: List<(u32, u32)>) {
  list = pairs.map(((row, column)) => "{row}!{column}").join(",")
  expect parse_answer("(@{list})") == pairs.map(((row, column)) => Relay { row, column })
}

test "nothing is guessed from an answer that's malformed" {
  line = each(
    "",
    "ERROR",
    "(@",
    "(@1!1",
    "@1!1)",
    "(@1)",
    "(@1!)",
    "(@!1)",
    "(@1!1,)",
    "(@,)",
    "(@1!1!1)",
    "(@-1!1)",
    "(@+1!1)",
    "(@1!1:1!4)",
    "(@1!1)(@)",
    "(@)\n(@1!1)",
    "(@1!99999999999999999999)",
  )

  expect parse_answer(line) is none
}

test "an answer that can't be understood is quoted" {
  with Readback = file_with("ERROR\r\n") {
    :failed(error) = Readback.ask() else panic("it was understood")
    expect "{error}" == "no answer from the matrix: \"ERROR\" isn't a list of relays"
  }
}

test "an answer whose line never ends isn't taken" {
  with Readback = file_with("(@)") { expect Readback.ask() is :failed(_) }
}

test "input is thrown away until a read has really found none" {
  with Readback = file_with("(@)\n") {
    Disk.read_at_yielding.answer_next(:canceled)
    Disk.read_at_yielding.answer_next(:ok(4))
    Disk.read_at_yielding.answer_next(:timed_out)
    expect Readback.discard_input() == :done
    expect Disk.read_at_yielding.calls[..3].map(call => call.args.at) == [0, 0, 4]
  }
}

expect "{DeviceError { reason: "it's unplugged" }}" == "can't write to the matrix: it's unplugged"
