// The other tests trust the fake to notice harm, so these show that it does.

import relays { Device, DeviceError, FakeMatrix, Readback, Relay }
import sim
import tasks

const first = Relay { row: 1, column: 1 }
const rival = Relay { row: 2, column: 1 }

with Device, Readback = FakeMatrix(release_time: 10ms)

test "it notices a make before a break" {
  Device.send(:close(first))
  Device.send(:close(Relay { row: 1, column: 2 }))
  expect not Device.has_joined_sources

  Device.send(:close(rival))
  expect Device.has_joined_sources
}

test "it notices a make before a break has settled" {
  wait = each(0s, 5ms, 10ms)
  Device.send(:close(first))
  Device.send(each(:open(first), :open_all))
  _ = tasks.sleep(wait)
  Device.send(:close(rival))
  expect Device.has_joined_sources == (wait < 10ms)
}

test "it records every command, and counts only real closures" {
  commands: List<relays.Command> = [:close(first), :close(first), :open_all, :close(first)]
  for command in commands { Device.send(command) }
  expect Device.commands == commands
  expect Device.closures(first) == 2 and Device.closures(rival) == 0
}

test "it can be unplugged" {
  Device.writes_before_failure = 1
  Device.send(:close(first))
  expect Device.send(:open_all) fails DeviceError { .. }
  expect Device.closed.keys() == [first]
}

test "on a slow link, each command waits for those before it" {
  Device.link_time = 20ms
  began = Clock.monotonic()
  Device.send(:open_all)
  Device.send(:close(first))
  expect Clock.monotonic() == began

  _ = tasks.sleep(100ms)
  Device.send(:open(first))
  Device.close_link_time = 1ms
  Device.send(:close(rival))
  expect Device.arrivals.map(arrival => arrival.command) == Device.commands
  expect Device.arrivals.map(arrival => arrival.time - began) == [20ms, 40ms, 120ms, 121ms]
}

test "it judges a break by when the commands arrive, and not by when they're written" {
  wait = each(10ms, 29ms, 30ms)
  Device.send(:close(first))
  (Device.link_time, Device.close_link_time) = (20ms, 0s)
  Device.send(each(:open(first), :open_all))
  _ = tasks.sleep(wait)
  Device.send(:close(rival))
  expect Device.has_joined_sources == (wait < 30ms)
}

test "it answers once the question has arrived, and records it among the commands" {
  sim.set_max_delay(0ms)
  (Device.link_time, Device.answer_delay) = (20ms, 5ms)
  began = Clock.monotonic()
  Device.send(:close(first))
  expect Readback.ask() == :closed([first]) and Clock.monotonic() - began == 45ms
  expect Device.lines == [:command(:close(first)), :question]
  expect Device.commands == [:close(first)]
}

test "an answer can be late, or never come" {
  if each(false, true) { Device.is_silent = true } else { Device.answer_delay = 101ms }
  began = Clock.monotonic()
  expect tasks.limit_waits(100ms, () => Readback.ask()) == :timed_out
  expect Clock.monotonic() - began == 100ms and Device.lines == [:question]
}

test "a welded relay stays closed, and a close beside it joins two sources" {
  Device.welded = Set.of([first])
  Device.send(:close(first))
  Device.send(each(:open(first), :open_all))
  _ = tasks.sleep(1s)
  expect Readback.ask() == :closed([first])

  Device.send(:close(rival))
  expect Device.has_joined_sources
}

test "a dead relay stays open, and has no closures" {
  Device.dead = Set.of([first])
  Device.send(:close(first))
  expect Readback.ask() == :closed([]) and Device.closures(first) == 0
}

test "after a reset, a relay is reported open while it still conducts" {
  Device.send(:close(first))
  Device.reset()
  expect Readback.ask() == :closed([])

  Device.send(:close(rival))
  expect Device.has_joined_sources
}
