// A matrix behind a link that queues commands, as a serial line does.

import io
import relays { Command, Connection, Device, DeviceError, Interrupted, Switcher }
import system { FakeDisk }
import tasks
import ./bench { Killed, at, layout, link_time, matrix, path, start_timed }

with Device = matrix()
with Fs, Disk, FileInfo, FileControl = FakeDisk.new()

fn r1_on_first(count: Size) -> List<Connection> {
  List.filled_by(count, index => path(1, index + 1))
}

fn time_to_switch(edit switcher: Switcher, wanted: [Connection]) -> Duration {
  began = Clock.monotonic()
  switcher.switch_to(wanted)
  Clock.monotonic() - began
}

fn last_arrival_of(command: Command) -> MonotonicTime {
  Device.arrivals.last_where(arrival => arrival.command == command)?.time
    else panic("the command was sent")
}

test "a close arrives a settle time after the opens that were queued before it" {
  var switcher = start_timed()
  switcher.switch_to(r1_on_first(4))
  time = time_to_switch(edit switcher, [path(2, 4)])

  expect not Device.has_joined_sources
  expect Device.commands == [
    :open_all,
    :close(at(1, 1)),
    :close(at(1, 2)),
    :close(at(1, 3)),
    :close(at(1, 4)),
    :open(at(1, 1)),
    :open(at(1, 2)),
    :open(at(1, 3)),
    :open(at(1, 4)),
    :close(at(2, 4)),
  ]

  closed_at = last_arrival_of(:close(at(2, 4)))
  expect closed_at - last_arrival_of(:open(at(1, 4))) >= 30ms
  expect Clock.monotonic() - closed_at >= 30ms
  expect 160ms <= time <= 180ms
}

test "with no command time, a switch only waits to settle, and the fake shows the harm" {
  var switcher = start_timed(layout(command_time: 0s))
  switcher.switch_to(r1_on_first(4))
  expect time_to_switch(edit switcher, [path(2, 4)]) == 60ms
  expect Device.has_joined_sources
}

test "moving one relay of a wide matrix only waits for its own commands" {
  var switcher = start_timed(layout(columns: 256)), wanted = r1_on_first(256)
  switcher.switch_to(wanted)
  wanted[199] = path(2, 200)
  expect 100ms <= time_to_switch(edit switcher, wanted) <= 120ms

  commands = Device.commands
  expect time_to_switch(edit switcher, wanted) == 0s
  expect Device.commands == commands and not Device.has_joined_sources
}

test "each half of a transaction returns once its last command has settled" {
  var switcher = start_timed()
  switcher.switch_to(r1_on_first(4))
  transaction = switcher.begin([path(2, 1)])
  begun_at = Clock.monotonic()
  switcher.roll_back(take transaction)

  expect begun_at - last_arrival_of(:open(at(1, 4))) >= 30ms
  expect Clock.monotonic() - last_arrival_of(:close(at(1, 4))) >= 30ms
  expect switcher.wear()[..4].all(wear => wear.closures == 2)
}

fn run_until_killed(writes: Int) {
  var switcher = start_timed(layout(columns: 16))
  with Device = Killed { writes } {
    expect switcher.switch_to(r1_on_first(16)) fails DeviceError { .. }
  }
}

test "a script allows for what killed ones left on the link" {
  // The first is killed after its third close, and the others after `open_all`.
  run_until_killed(writes: 4)
  for _ in 0..each(0, 5) { run_until_killed(writes: 1) }

  Device.close_link_time = 1ms
  var switcher = start_timed(layout(columns: 16))
  switcher.switch_to([path(2, 1)])
  expect last_arrival_of(:close(at(2, 1))) - last_arrival_of(:open_all) >= 30ms
  expect not Device.has_joined_sources
}

test "a deadline during a wait for the link leaves no closure unconfirmed" {
  // The third close is written after a settle time and four command times.
  var switcher = start_timed(layout(columns: 16))
  expect tasks.limit_waits(115ms, () => switcher.switch_to(r1_on_first(16))) fails Interrupted {}
  expect Clock.monotonic() - (last_arrival_of(:close(at(1, 3))) - link_time) == 5ms

  _ = take switcher
  wear = start_timed(layout(columns: 16)).wear()
  expect wear.all(one => one.unconfirmed == 0)
  expect wear.map(one => one.closures) == [1, 1, 1] + List.filled(61, 0)
}

test "a script that loses its lock while it waits for the link leaves the next one's paths alone" {
  var first = start_timed(layout(columns: 16))
  if each(false, true) { first.switch_to(r1_on_first(16)) }

  _ = tasks.all(
    () => {
      expect first.switch_to([]) fails io.Error { reason: :changed, .. }
    },
    () => {
      _ = tasks.sleep(10ms)
      io.remove("wear/wear.lock")
      sent = Device.commands.size
      var second = start_timed(layout(columns: 16))
      second.switch_to([path(1, 16)])
      expect Device.commands[sent..] == [:open_all, :close(at(1, 16))]
    },
  )

  expect Device.closed.keys() == [at(1, 16)]
}

test "a switch doesn't wait for the link once there's a new lock file" {
  var switcher = start_timed()
  io.save("wear/wear.lock", "")
  began = Clock.monotonic()
  expect switcher.switch_to([]) fails io.Error { reason: :changed, .. }
  expect Clock.monotonic() == began and Device.commands.is_empty()
}

// README warns against `as_cleanup`, for its time limit, but older scripts use it.
test "a script that's out of time opens every path with no command time, or in as_cleanup" {
  command_time = each(0s, link_time)
  var switcher = start_timed(layout(command_time))
  switcher.switch_to(r1_on_first(4))
  tasks.limit_waits(0s, () => {
    expect switcher.switch_to([]) fails Interrupted {}
    expect Device.closed.size == if command_time == 0s { 0 } else { 3 }
    as_cleanup(() => switcher.switch_to([]))
  })

  expect Device.closed.is_empty()
}
