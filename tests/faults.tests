// The rules that have to hold whatever fails.

import relays { Command, Connection, Device, DeviceError, InUse, Interrupted, Layout, Switcher }
import sim { FaultKind }
import system { FakeDisk }
import tasks
import ./bench { at, counts, expect_no_harm, layout, matrix, path, start }

with Device = matrix(link: 0s)
with Fs, Disk, FileInfo, FileControl = FakeDisk.new()

fn sets() -> List<List<Connection>> {
  [[path(1, 1), path(2, 2)], [path(2, 1), path(2, 2)], [path(1, 1), path(3, 2)]]
}

// It carries on after a failure, as a stubborn script would.
fn run_script(given: Layout = layout(0s)) {
  var switcher = start(given) catch _ { return }
  for wanted in sets() {
    switcher.switch_to(wanted) catch _ { continue }
    expect Device.closed == Set.of(wanted.map(one => switcher.layout.relay(one)))
  }
}

// The gate can't try every kind of fault on this script in one test, so two tests share them. Keep
// `Sim.below` out of it, since a test that draws a number gets far fewer faults.
fn expect_faults_to_do_no_harm(only: [FaultKind] = FaultKind.all, except: [FaultKind] = []) {
  run_script()
  simulate(only: only, except: except, () => sim.with_crashes(() => run_script()))
  if each(false, true) { Disk.restart(each(0..9)) }
  expect_no_harm()

  run_script()
  Disk.restart(0)
  expect_no_harm()
}

test "crashes join no sources, and neither add nor hide a closure" {
  expect_faults_to_do_no_harm(only: [:crash])
}

test "other faults join no sources, and neither add nor hide a closure" {
  expect_faults_to_do_no_harm(except: [:crash])
}

// This has every kind of fault, so `stet test --for` can also combine a crash with the others.
test "faults and crashes do no harm on a slow link" {
  command_time = 100ms
  (Device.link_time, Device.close_link_time) = (command_time, 0s)
  simulate(() => sim.with_crashes(() => run_script(layout(command_time))))
  expect_no_harm()
}

test "no single fault in a run's first switch or a later one does harm" {
  var switcher = start()
  switcher.switch_to([])
  if each(false, true) { switcher.switch_to([path(1, 1)]) }
  simulate(() => switcher.switch_to([path(2, 1)]) catch _ {})
  _ = take switcher
  Disk.restart(0)
  expect_no_harm()
}

test "no single fault in a disconnect or a connect does harm, or moves another relay" {
  var switcher = start()
  switcher.switch_to([path(1, 1), path(3, 3)])
  Device.commands = []
  simulate(() => {
    switcher.disconnect([path(1, 1)]) catch _ {}
    switcher.connect([path(2, 1)]) catch _ {}
  })

  expect Device.commands.all(command => command == :open(at(1, 1)) or command == :close(at(2, 1)))
  _ = take switcher
  Disk.restart(0)
  expect_no_harm()
}

test "a power cut at any write leaves at most one closure unconfirmed" {
  Disk.power_loss_after = each(0..32)
  run_script()
  Disk.restart(each(0..4))
  expect_no_harm()
  expect start().wear().sum(wear => wear.unconfirmed) <= 1
}

// Relays that settle sooner leave more of the deadlines to fall in a save.
fn use_quick_relays() -> Layout {
  Device.release_time = 10ms
  layout(0s, settle: 10ms)
}

test "a script that runs out of time still counts what it closed" {
  quick = use_quick_relays()
  simulate(only: [:slow], () => tasks.limit_waits(1ms * Sim.below(80), () => run_script(quick)))
  expect_no_harm()
  expect start().wear().all(wear => wear.closures == Device.closures(wear.relay))
}

// It stops at its first failure, so no later write can put the file right.
fn run_until_a_failure(edit switcher: Switcher) {
  {
    for wanted in sets() { switcher.switch_to(wanted) }
    switcher.record_replacement(path(1, 1))
  } catch _ {}
}

fn expect_a_restart_to_agree(take switcher: Switcher) {
  counts = switcher.wear()
  _ = take switcher
  if each(false, true) { Disk.restart(0) }
  expect start().wear() == counts and counts.all(wear => wear.unconfirmed == 0)
}

test "after any one disk fault, a restart has just the counts that the script had" {
  var switcher = start()
  Disk.failing_changes = [each(0..32)]
  run_until_a_failure(edit switcher)
  Disk.failing_changes = []
  expect_a_restart_to_agree(switcher)
}

test "after any deadline, a restart has just the counts that the script had" {
  var switcher = start(use_quick_relays())
  began = Clock.monotonic()
  simulate(only: [:slow], () => {
    tasks.limit_waits(5ms * Sim.below(16), () => run_until_a_failure(edit switcher))
  })

  // A disk that stalls for as_cleanup's whole 5 s fails the second save too, so it takes a third.
  if Clock.monotonic() - began >= 5s { switcher.record_replacement(path(3, 3)) }
  expect_a_restart_to_agree(switcher)
}

// Each write blocks for a second, as on a slow serial line.
type SlowLink {}

SlowLink is Device {
  fn send(self, command: Command) fails DeviceError {
    Device.send(command)
    Sim.delay(1000)
  }
}

test "a script that's stopped during a close still saves that closure" {
  // The 501st closure of a run is saved in a snapshot, and those around it in the journal.
  earlier = each(0, 499, 500, 501)
  wanted = [path(1, 1)]
  var switcher = start()
  switcher.switch_to([])
  for _ in 0..earlier {
    switcher.switch_to(wanted)
    switcher.switch_to([])
  }

  with Device = SlowLink {} {
    expect tasks.limit_waits(500ms, () => switcher.switch_to(wanted)) fails Interrupted {}
  }

  _ = take switcher
  Disk.restart(0)
  wear = start().wear_of(wanted[0])
  expect Device.closures(wear.relay) == earlier + 1
  expect wear.closures == earlier + 1 and wear.unconfirmed == 0
}

test "scripts that run at the same time take turns" {
  simulate(only: [], () => tasks.map(sets(), wanted => {
    loop {
      var switcher = start() catch InUse {} {
        _ = tasks.sleep(3ms)
        continue
      }

      switcher.switch_to(wanted)
      expect Device.closed == Set.of(wanted.map(one => switcher.layout.relay(one)))
      return
    }
  }))

  expect_no_harm()
  expect start().wear().sum(wear => wear.closures) == 6
}
