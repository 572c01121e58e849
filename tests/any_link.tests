// Runs generated scripts over links of any speed up to the command time, and checks what reaches
// the matrix and when.

import relays {
  Command, Connection, ConnectionsUnknown, Device, DeviceError, Layout, Readback, Refusal,
}
import sim
import system { FakeDisk }
import tasks
import ./bench {
  Call, Killed, expect_opens_to_settle, layout, matrix, path, settle_time, start_either,
  start_timed,
}

with Device, Readback = matrix(link: 0s)
with Fs, Disk, FileInfo, FileControl = FakeDisk.new()

type Row = Int where 1 <= it <= 2
type Paths = [Row?; 5]  // Each column's source.
type Few = Int where 0 <= it <= 5
type Trouble = deadline(u8) | write_is_lost(Few) | killed_after_write(Few)
type Action = ask(Call, Paths, Trouble?) | restart
type Script = List<Action> where it.size <= 10
type Requests = List<(Paths, u8?)> where it.size <= 6  // Each may have a deadline.
type Milliseconds = Int where 0 <= it <= 40

fn wide_layout(command_time: Duration) -> Layout { layout(command_time, columns: 5) }

// Each command takes the whole command time, no time, or something between.
shared type UnevenLink { command_time: Duration }

UnevenLink is Device {
  fn send(self, command: Command) fails DeviceError {
    Device.link_time = sim.one_of([@command_time, 0s, @command_time * Sim.below(100) / 100])
    Device.send(command)
  }
}

fn connections_of(paths: Paths) -> List<Connection> {
  var wanted = List<Connection>()
  for index, source in paths {
    if source is some(row) { wanted.push(path(row, index + 1)) }
  }

  wanted
}

test "whatever stopped the last switch, each open settles before a later close arrives" (
  script: Script,
  milliseconds: Milliseconds,
) {
  sim.set_max_delay(0ms)
  command_time = 1ms * milliseconds
  var switcher = start_either(wide_layout(command_time))
  for action in script {
    :ask(call, paths, trouble) = action else {
      _ = take switcher
      switcher = start_either(wide_layout(command_time))
      continue
    }

    Device.writes_before_failure = if trouble is some(:write_is_lost(n)) { n } else { none }
    writes = if trouble is some(:killed_after_write(n)) { n + 1 } else { 0 }
    time_limit = if trouble is some(:deadline(ms)) { 1ms * ms } else { forever }
    with Device = UnevenLink { command_time } {
      with Device = Killed { writes } {
        tasks.limit_waits(time_limit, () => switcher.make(call, connections_of(paths))) catch e {
          expect trouble is not none or call is :connect and e is ConnectionsUnknown(_) | Refusal(_)
          continue
        }
      }
    }

    // These have no relay of their own to wait for, and a failed call's may still be moving.
    if call is :connect | :disconnect and connections_of(paths).is_empty() { continue }

    expect Device.arrivals.all(arrival => Clock.monotonic() - arrival.time >= settle_time)
  }

  expect not Device.has_joined_sources
  expect_opens_to_settle()
}

test "waiting for the link changes no command and no count, and takes no longer than it has to" (
  requests: Requests,
  milliseconds: Milliseconds,
) {
  command_time = 1ms * milliseconds
  Device.link_time = command_time
  var switcher = start_timed(wide_layout(command_time))
  for (paths, deadline) in requests {
    wanted = connections_of(paths)
    steps = switcher.plan(wanted)
    planned = steps.filter_map(step => if step is :send(command) { some(command) } else { none })
    Device.commands = []
    began = Clock.monotonic()
    tasks.limit_waits(deadline.map(ms => 1ms * ms) else forever, () => {
      switcher.switch_to(wanted)
    }) catch _ {
      expect deadline is not none and Device.commands == planned[..Device.commands.size]
      continue
    }

    link_waits = if planned.is_empty() { 0 } else { planned.size + 1 }
    expect Device.commands == planned
    expect Clock.monotonic() - began
      <= settle_time * steps.count(step => step is :settle) + command_time * link_waits
  }

  _ = take switcher
  for wear in start_timed(wide_layout(command_time)).wear() {
    expect wear.closures == Device.closures(wear.relay) and wear.unconfirmed == 0
  }
}
