import file_changes
import system { FakeDisk }

// A FakeDisk's devices can't be written through an open file, so a plain file stands in for one.
with Fs, Disk, FileInfo, FileControl = FakeDisk.new()

test "each command reaches the device file as a line of SCPI" {
  with Device = DeviceFile(file_changes.create("matrix")) {
    Device.send(:open_all)
    Device.send(:close(Relay { row: 2, column: 13 }))
    Device.send(:open(Relay { row: 2, column: 13 }))
  }

  expect Fs.files["matrix"].utf8_lossy()
    == "\nROUT:OPEN:ALL\nROUT:CLOS (@2!13)\nROUT:OPEN (@2!13)\n"
}

test "a line has its relay's numbers, however large they are" (row: u16, column: u16) {
  relay = Relay { row, column }
  with Device = DeviceFile(file_changes.create("matrix")) {
    Device.send(:open(relay))
    Device.send(:close(relay))
  }

  expect Fs.files["matrix"].utf8_lossy()
    == "ROUT:OPEN (@{row}!{column})\nROUT:CLOS (@{row}!{column})\n"
}

test "a write that fails is reported" {
  with Device = DeviceFile(file_changes.create("matrix")) {
    Disk.write_at.answer_next(:failed(:denied))
    expect Device.send(:open_all) fails DeviceError { .. }
  }
}
