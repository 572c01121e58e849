// Switches a relay matrix so that every path breaks before its replacement makes, and counts each
// relay's closures.

pub module

part connect, device, readback, readback_switcher, transaction, wear

import grants
import io
import tasks
import ./proofs/history { can_follow, has_settled_at }
import ./journal
import ./layout
import ./locked_folder { LockedFolder }
import ./move { Move }
import ./plan
import ./routing { Routing }
import ./wear_file { WearFile }

pub type Connection = layout.Connection
pub type Layout = layout.Layout
pub type LayoutError = layout.LayoutError
pub type ReadbackLayout = layout.ReadbackLayout
pub type AnswerTimeNotPositive = layout.AnswerTimeNotPositive
pub type Refusal = layout.Refusal
pub type Relay = routing.Relay
pub type Command = plan.Command
pub type Step = plan.Step
pub type DamagedWearFile = journal.DamagedWearFile
pub type InUse = locked_folder.InUse

// The task was canceled, or ran out of time, while it waited for the link, the relays or a save.
pub data Interrupted {}

Interrupted is Shown {
  fn text(self) -> Text { "the switch was interrupted before the relays had settled" }
}

// Every write goes through `carry_out`, so none is missing from a Switcher's history.
claim never uses Device except [Switcher.carry_out]

// Drives one matrix. Use it with the same provider of `Device` for as long as it lives.
pub unique type Switcher {
  pub readonly layout: Layout,
  folder: LockedFolder,
  wear_file: WearFile,
  current: Routing? = none,  // This is none while it isn't known which relays are closed.

  // The steps that have been taken since it was opened, or since the last switch that failed.
  // An answer from the matrix replaces them with steps that would have led to it.
  taken: ProofOnly<List<Step>> = proof_only([]),
}
  // It's never wrong about which relays are closed, whatever was closed before those steps.
  claim if @current is some(routing) { has_settled_at(@taken, routing) }
  claim if @current is some(routing) { layout.covers(@layout, routing) }
  claim every method { identical(@layout, old @layout) }

  // No other call moves a count, and that includes any that's added later.
  claim every pub method except [record_replacement] {
    counts_each_close(old @wear_file, @wear_file)
  }

  // After a failure or a restart, whatever was left on the link has time to arrive first.
  claim every pub method {
    before Device.send(_) {
      old @current is not none or has_waited(old @layout.command_time)
    }
  }

  // Once the lock has been found lost, that's never forgotten, and no relay closes.
  claim every method { (old @folder).has_kept_lock() or not @folder.has_kept_lock() }

  claim every method {
    before Device.send(command) { command is not :close(_) or (old @folder).has_kept_lock() }
  }

// Reads the counts in the matrix's own folder, and keeps other scripts out until the Switcher is
// dropped. It doesn't touch the device.
pub fn Switcher.open(take layout: Layout, take wear_folder: grants.Writable) -> Switcher
    fails InUse | DamagedWearFile | io.Error uses files {
  claim if succeeds {
    identical(result.layout, old layout) and result.current is none
  }

  claim before wear_file.open(_) { Disk.lock returned :done }
  claim if succeeds {
    any wear_file.open(_) returned opened {
      every relay: Relay { result.wear_file.tally(relay) == opened.tally(relay) }
    }
  }

  folder = locked_folder.open(wear_folder)
  Switcher { layout, wear_file: wear_file.open(folder), folder }
}

// Lists the connections by column. It returns none before the first switch and after one that
// failed, since the relays could then be in any state.
pub fn Switcher.connections(self) -> List<Connection>? {
  claim (result is none) == (@current is none)
  claim if result is some(listed) { @has_just(listed) and @layout.allows(listed) }

  layout.connections_in(@layout, try @current)
}

// Returns what `switch_to` would do, and does none of it.
pub fn Switcher.plan(self, wanted: [Connection]) -> List<Step> fails Refusal {
  claim succeeds == @layout.allows(wanted)

  plan.plan(@current, layout.routing_for_request(@layout, wanted))
}

// Makes these connections and no others, and returns once they've settled. A Refusal changes
// nothing. Any other failure stops the writes, and the next switch starts by opening every relay.
pub fn Switcher.switch_to(edit self, wanted: [Connection])
    fails Refusal | DeviceError | Interrupted | io.Error uses Device, Timer, files {
  claim if succeeds { @has_just(wanted) }
  claim before Switcher.carry_out(_, steps) { steps == (old self).plan(wanted) }

  // It refuses just the requests that it has to, and then does nothing.
  claim if @layout.allows(wanted) {
    succeeds or was_let_down()
  } else {
    fails Refusal and Switcher.carry_out never called and identical(@current, old @current)
  }

  claim if (old self).has_just(wanted) { Device.send never called }

  @move_to(layout.routing_for_request(@layout, wanted))
}

fn Switcher.move_to(edit self, take wanted: Routing) {
  proved require layout.covers(@layout, wanted)
  claim before Switcher.carry_out(_, given) { given == plan.plan(old @current, old wanted) }
  claim if succeeds { Switcher.carry_out returned _ } else { was_let_down() }
  claim identical(@current, if succeeds { some(old wanted) } else { none })

  claim counts_each_close(old @wear_file, @wear_file)

  claim if plan.plan(old @current, old wanted).is_empty() { Device.send never called }

  // It only sends what's needed. The second says so again, for claims that look back.
  claim before Device.send(command) { is_needed(command, old @current, old wanted) }
  claim before Device.send(_) {
    every Device.send(earlier) returned _ { is_needed(earlier, old @current, old wanted) }
  }

  claim never uses Timer except [Switcher.carry_out, Switcher.carry_out_blindly]
  claim before Device.send(_) {
    old @current is not none or has_waited(old @layout.command_time)
  }

  proof history.a_plan_can_follow(@taken, @current, wanted)
  proof history.a_plan_settles(@taken, @current, wanted)
  steps = plan.plan(@current, wanted)
  if @current.take() is none {
    // There's no point in waiting if the matrix may be another script's.
    @folder.fail_if_lock_is_replaced()
    @carry_out_blindly(steps)
  } else {
    @carry_out(steps)
  }

  @current = wanted
}

// Carries out a move that was planned from an answer, and takes it to have worked.
fn Switcher.make_move(edit self, move: Move) {
  claim if succeeds { @goes_by(move.expected) and has_settled_since_each_command() }
  claim counts_each_close(old @wear_file, @wear_file)

  // The history starts again, as if the answer's relays had just been closed.
  @forget()
  @taken = proof_only(history.leading_to(move.from))
  @carry_out(move.steps)
  @go_by(move.expected)
}

// Takes these relays to be the closed ones.
fn Switcher.go_by(edit self, closed: [Relay]) {
  claim @goes_by(closed) and (@current is not none) == @layout.can_keep(closed)

  // The history starts again, as if a plan had just left them closed.
  found = layout.routing_for_answer(@layout, closed)
  if found is some(routing) {
    proof history.a_plan_settles([], none, routing)
    @taken = proof_only(plan.plan(none, routing))
  }

  @current = found
}

fn Switcher.forget(edit self) { @current = none }

// With no answer to go by, a killed script or a failed call may have left a command on the link.
// The wait for it has to come before the first write, or the commands of several would pile up.
fn Switcher.carry_out_blindly(edit self, steps: [Step]) {
  proved require can_follow(@taken, steps), @current is none

  claim before Device.send(_) { has_waited(old @layout.command_time) }
  claim before Switcher.carry_out(_, given) { given == steps and Timer.sleep.calls.size <= 1 }
  claim never uses Timer except [Switcher.wait_for_link, Switcher.carry_out]
  claim succeeds or was_let_down()
  claim counts_each_close(old @wear_file, @wear_file)

  if not steps.is_empty() { @wait_for_link() }
  @carry_out(steps)
}

fn Switcher.carry_out(edit self, steps: [Step]) {
  // Any caller has to show that its steps join no sources, and has to forget what's connected.
  proved require can_follow(@taken, steps), @current is none

  // A write that fails may have done anything, so nothing before it can be relied on.
  claim @taken == if succeeds { old @taken + steps } else { [] }

  // The steps are taken in order, with none left out, and none after one that went wrong.
  claim before Device.send(command) {
    steps.get(steps_taken()) == :send(command) and all_went_well()
  }

  claim before Device.send(_) {
    every Device.send(earlier) returned _ { steps.has(:send(earlier)) }
  }

  claim before Switcher.settle(_) { steps.get(steps_taken()) == :settle }
  claim if succeeds { steps_taken() == steps.size and all_went_well() }
  claim if succeeds {
    every step in steps {
      if step is :send(command) { Device.send(command) returned _ }
    }
  }

  claim if succeeds and (steps.is_empty() or steps.last() == :settle) {
    has_settled_since_each_command()
  }

  // Each command has had time to arrive before another is written, a wait to settle starts or the
  // switch succeeds. So however a switch ends, it leaves at most one command on the link.
  spec command_time = old @layout.command_time

  claim before Device.send(_) { link_is_clear(command_time) }
  claim before Switcher.settle(_) { link_is_clear(command_time) }
  claim if succeeds { link_is_clear(command_time) }

  // It waits for nothing else.
  claim never uses Timer except [Switcher.send, Switcher.settle]

  // It gives up if the device, a wait or the wear folder lets it down, and for no other reason.
  claim succeeds or was_let_down()
  claim if succeeds { WearFile.save never failed }

  // No relay closes, and no switch succeeds, once the lock is found to be lost.
  claim before Device.send(command) { command is not :close(_) or has_lock() }
  claim if succeeds { has_lock() }
  claim if succeeds { @folder.has_kept_lock() }

  // The counts are right even if the call fails.
  claim counts_each_close(old @wear_file, @wear_file)

  earlier = replace(edit @taken, proof_only([]))

  @folder.fail_if_lock_is_replaced()
  for step in steps {
    invariant counts_each_close(old @wear_file, @wear_file)
    invariant (old @folder).has_kept_lock() or not @folder.has_kept_lock()

    match step {
      :send(command) => @send(command)
      :settle => @settle()
    }
  }

  @folder.fail_unless_lock_was_always_kept()
  @taken = proof_only(earlier + steps)
}

// Writes a command, and waits until it has arrived. One wait for a whole batch wouldn't do, since a
// script that's killed would leave the next one a queue of unknown length.
fn Switcher.send(edit self, command: Command) {
  claim if succeeds { WearFile.save never failed }
  claim counts_each_close(old @wear_file, @wear_file)
  claim before Timer.sleep(time) { time == old @layout.command_time and time > 0s }
  claim Timer.sleep.calls.size <= 1

  if command is :close(relay) { @close(relay) } else { Device.send(command) }
  @wait_for_link()
}

fn Switcher.wait_for_link(edit self) {
  claim before Timer.sleep(time) { time == old @layout.command_time and time > 0s }

  // Even a wait of zero fails once the task is canceled, which would hold back its opens.
  if @layout.command_time == 0s { return }

  wait(@layout.command_time)

  // Another script may have taken over during the wait.
  @folder.fail_if_lock_is_replaced()
}

fn Switcher.settle(self) {
  claim Timer.sleep.calls.map(call => call.args.time) == [@layout.settle_time]

  wait(@layout.settle_time)
}

fn wait(time: Duration) {
  if Timer.sleep(time) is not :woke { fail Interrupted {} }
}

// The device and the disk can't change in one step. So the closure is saved as unconfirmed first,
// and stays that way if the write fails or the script dies.
fn Switcher.close(edit self, relay: Relay) {
  claim before Device.send(_) { WearFile.expect_closure(_, _, relay) returned _ }

  {
    @wear_file.expect_closure(edit @folder, relay)
    Device.send(:close(relay))
    as_cleanup(() => @wear_file.confirm_closure(edit @folder, relay))
  } catch io.Error(e) {
    if @folder.was_save_stopped(e) { fail Interrupted {} }

    fail e
  }
}

// Whether a relay is known to be closed.
spec fn Switcher.has(self, relay: Relay) -> Bool {
  @current is some(routing) and routing.has(relay)
}

// The connections are these relays, or unknown if they have two rows on a column or one is outside
// the layout.
spec fn Switcher.goes_by(self, closed: [Relay]) -> Bool {
  if @current is some(routing) {
    every relay: Relay { routing.has(relay) == closed.has(relay) }
  } else {
    not @layout.can_keep(closed)
  }
}

// These connections are made and no others. The type's first claim says that the relays agree.
spec fn Switcher.has_just(self, connections: [Connection]) -> Bool {
  @current is some(routing)
    and every relay: Relay { routing.has(relay) == @layout.asks_for(connections, relay) }
}

spec fn is_needed(command: Command, current: Routing?, wanted: Routing) -> Bool {
  match command {
    :open_all => current is none
    :open(relay) => current is some(routing) and routing.has(relay) and not wanted.has(relay)
    :close(relay) => wanted.has(relay) and not (current is some(routing) and routing.has(relay))
  }
}

spec fn has_lock() -> Bool {
  last LockedFolder.fail_unless_lock_was_always_kept returned _
    and last LockedFolder.fail_unless_lock_is_in_place returned _
}

spec fn steps_taken() -> Int { Device.send.calls.size + Switcher.settle.calls.size }

spec fn has_waited(time: Duration) -> Bool { time == 0s or Timer.sleep(time) returned :woke }

spec fn link_is_clear(command_time: Duration) -> Bool {
  after Device.send(_) returned _ { has_waited(command_time) }
}

spec fn has_settled_since_each_command() -> Bool {
  after Device.send(_) returned _ { Switcher.settle returned _ }
}

spec fn all_went_well() -> Bool {
  Device.send never failed and every Timer.sleep(_) returned ending { ending == :woke }
}

spec fn was_let_down() -> Bool {
  not all_went_well()
    or WearFile.save failed _
    or LockedFolder.fail_unless_lock_was_always_kept failed _
    or LockedFolder.fail_unless_lock_is_in_place failed _
}

// A relay's count goes up by one for each close that the device took. One that failed may have
// happened, so it's kept as unconfirmed.
spec fn counts_each_close(was: WearFile, now: WearFile) -> Bool {
  every relay: Relay {
    now.tally(relay).closures == was.tally(relay).closures + closes_taken(relay)
      and now.tally(relay).unconfirmed == was.tally(relay).unconfirmed + closes_failed(relay)
  }
}

spec fn closes_taken(relay: Relay) -> Int {
  Device.send.calls.count(call => call.args.command == :close(relay) and call.result is not none)
}

spec fn closes_failed(relay: Relay) -> Int {
  Device.send.calls.count(call => call.args.command == :close(relay) and call.result is none)
}
