import relays { Connection, Device, DeviceError, Switcher }
import system { FakeDisk }
import ./bench { at, counts, matrix, path, start }

with Device = matrix(link: 0s)
with Fs, Disk, FileInfo, FileControl = FakeDisk.new()

fn old_paths() -> List<Connection> { [path(1, 1), path(1, 3)] }

fn new_paths() -> List<Connection> { [path(2, 1), path(1, 3)] }

fn start_on_old_paths() -> Switcher {
  var switcher = start()
  switcher.switch_to(old_paths())
  Device.commands = []
  switcher
}

fn begin_and_commit(edit switcher: Switcher, wanted: [Connection]) {
  switcher.commit(switcher.begin(wanted))
}

test "begin breaks, and commit makes" {
  var switcher = start_on_old_paths()
  transaction = switcher.begin(new_paths())
  after_begin = Device.commands
  switcher.commit(take transaction)

  expect after_begin == [:open(at(1, 1))]
  expect Device.commands == [:open(at(1, 1)), :close(at(2, 1))] and not Device.has_joined_sources
  expect switcher.connections() == new_paths()
}

test "a rollback restores the old paths, and counts the closure" {
  var switcher = start_on_old_paths()
  switcher.roll_back(switcher.begin(new_paths()))

  expect Device.commands == [:open(at(1, 1)), :close(at(1, 1))]
  expect switcher.connections() == old_paths()
  expect counts(switcher.wear()) == [(path(1, 1), 2, 0), (path(1, 3), 1, 0)]
}

test "a transaction to the current set writes nothing" {
  var switcher = start_on_old_paths()
  begin_and_commit(edit switcher, old_paths())
  switcher.roll_back(switcher.begin(old_paths()))
  expect Device.commands.is_empty()
}

test "a rollback from an unknown state leaves everything open" {
  Device.closed = Set.of([at(1, 1)])
  var switcher = start()
  switcher.roll_back(switcher.begin(new_paths()))
  expect Device.commands == [:open_all] and switcher.connections() == []
}

test "a switch in the middle of a transaction doesn't make its commit unsafe" {
  var switcher = start_on_old_paths()
  transaction = switcher.begin(new_paths())
  switcher.switch_to([path(3, 1)]) catch e {
    switcher.roll_back(take transaction)
    fail e
  }

  switcher.commit(take transaction)
  expect switcher.connections() == new_paths() and not Device.has_joined_sources
}

test "a refusal at begin breaks nothing" {
  var switcher = start_on_old_paths()
  expect begin_and_commit(edit switcher, [path(1, 9)]) fails :unknown_column("c9")
  expect Device.commands.is_empty()
}

test "a commit that fails leaves the state unknown" {
  var switcher = start_on_old_paths()
  Device.writes_before_failure = 1
  expect begin_and_commit(edit switcher, new_paths()) fails DeviceError { .. }
  expect Device.commands == [:open(at(1, 1))] and switcher.connections() is none
}
