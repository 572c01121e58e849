// The rules of reading back that have to hold whatever fails, and wherever a script is killed.

import io
import relays { Connection, Device, DeviceError, InUse, Readback, Refusal, Relay }
import sim
import system { FakeDisk }
import tasks
import ./bench {
  Call, Either, Killed, answer_time, at, close, expect_no_harm, expect_opens_to_settle, layout,
  link_time, matrix, path, question, start_readback,
}

with Device, Readback = matrix(), Unread = Answers {}
with Fs, Disk, FileInfo, FileControl = FakeDisk.new()

// The answers that nobody has read yet. They outlive the call that asked for them, and its script.
data Answer { closed: List<Relay>, asked_at: MonotonicTime, due: MonotonicTime }
type Answers { queue: List<Answer> = [] }

fn Answers.add(edit self, take answer: Answer) { @queue.push(answer) }

fn Answers.first(self) -> Answer? { @queue.first() }

fn Answers.drop_until(edit self, now: MonotonicTime) { @queue.retain(answer => answer.due > now) }

shared port Unread = Answers { add, first, drop_until }

// A protocol that takes whichever answer comes next, as a serial line's has to.
type QueuedAnswers { delay: Duration }

QueuedAnswers is Readback {
  forward end_line

  fn discard_input(self) -> Readback.discard_input {
    Unread.drop_until(Clock.monotonic())
    :done
  }

  fn ask(self) -> Readback.ask {
    asked_at = Clock.monotonic()
    Unread.add(Answer { closed: Device.closed.keys(), asked_at, due: asked_at + @delay })
    fresh = Readback.ask()
    if fresh is not :closed(_) { return fresh }

    next = Unread.first() else panic("one was just added")
    if next.due > Clock.monotonic() and tasks.sleep(next.due - Clock.monotonic()) is not :woke {
      return :canceled
    }

    Unread.drop_until(next.due)
    expect next.asked_at == asked_at
    :closed(next.closed)
  }
}

test "a new script lets a killed one's open settle, however short the answer time is" {
  time = each(answer_time, 2 * link_time)
  Device.close_link_time = 0s
  var first = start_readback(time)
  first.switch_to([path(1, 1)])
  with Device = Killed { writes: 1 } {
    expect first.switch_to([path(2, 1)]) fails DeviceError { .. }
  }

  _ = take first

  Device.lines = []
  var second = start_readback(time)
  second.switch_to([path(2, 1)])
  expect Device.lines == [question, close(2, 1), question] and not Device.has_joined_sources
  expect_opens_to_settle()
}

test "an answer that's still on its way when a call stops isn't taken by the next" {
  var switcher = start_readback()
  _ = switcher.take_reading()
  with Readback = QueuedAnswers { delay: answer_time } {
    expect tasks.limit_waits(1ms, () => switcher.take_reading()) fails relays.Interrupted {}
    if each(false, true) {
      _ = take switcher
      switcher = start_readback()
    }

    Device.closed = Set.of([at(1, 1)])
    expect switcher.take_reading() == [at(1, 1)]
  }
}

test "nor is one that comes long after its time, but before the next call" {
  var switcher = start_readback()
  with Readback = QueuedAnswers { delay: 1s } {
    expect switcher.take_reading() fails DeviceError { .. }
  }

  _ = tasks.sleep(900ms)

  Device.closed = Set.of([at(1, 1)])
  with Readback = QueuedAnswers { delay: link_time } {
    expect switcher.take_reading() == [at(1, 1)]
  }
}

type Number = Int where 1 <= it <= 2
type Paths = [Number?; 2]  // Each column's row.
type Few = Int where 1 <= it <= 4
type Deadline = Int where 0 <= it <= 400
type Trouble = deadline(Deadline) | write_is_lost(Few) | killed_after_write(Few)
type Action = ask(Call, Paths, Trouble?) | restart | reset
type Script = List<Action> where it.size <= 16
type Milliseconds = Int where 0 <= it <= 60

fn expect_to_be_closed(wanted: [Connection]) {
  expect Device.closed == Set.of(wanted.map(one => layout().relay(one)))
}

fn expect_to_be_done(call: Call, wanted: [Connection], before: Set<Relay>) {
  given = Set.of(wanted.map(one => layout().relay(one)))
  match call {
    :switch_to | :begin_and_commit => expect_to_be_closed(wanted)
    :begin_and_roll_back => expect Device.closed == before
    :connect => expect Device.closed == before.union(given)
    :disconnect => expect Device.closed == before.difference(given)
  }
}

test "whatever stopped the last call, opens settle and no old answer is taken" (
  script: Script,
  link_ms: Milliseconds,
  answer_ms: Milliseconds,
) {
  command_time = 1ms * link_ms
  time = command_time + 1ms * (answer_ms + 1)
  (Device.link_time, Device.close_link_time) = (command_time, 0s)
  var switcher = Either.asking(start_readback(time, command_time))
  for action in script {
    match action {
      :ask(call, paths, trouble) => {
        wanted = [1, 2].filter_map(column => paths[column - 1].map(row => path(row, column)))
        Device.writes_before_failure = if trouble is some(:write_is_lost(n)) { n - 1 } else { none }
        writes = if trouble is some(:killed_after_write(n)) { n } else { 0 }
        time_limit = if trouble is some(:deadline(ms)) { 1ms * ms } else { forever }
        delay = sim.one_of([command_time, time])
        before = Device.closed
        with Readback = QueuedAnswers { delay }, Device = Killed { writes } {
          tasks.limit_waits(time_limit, () => switcher.make(call, wanted)) catch e {
            expect trouble is not none or call is :connect and e is Refusal(_)
            continue
          }
        }

        expect_to_be_done(call, wanted, before)
      }
      :restart => {
        _ = take switcher
        switcher = Either.asking(start_readback(time, command_time))
      }
      :reset => {
        // A reset can't overtake a command that's on the link.
        if switcher.connections() is not none { Device.reset() }
      }
    }
  }

  expect not Device.has_joined_sources
  expect_opens_to_settle()
}

fn sets() -> List<List<Connection>> { [[path(1, 1), path(2, 2)], [path(2, 1), path(2, 2)], []] }

test "faults and crashes join no sources, and neither add nor hide a closure" {
  (Device.closed, Device.close_link_time) = (Set.of([at(3, 1)]), 0s)
  if each(false, true) { Device.welded.add(at(1, 1)) }
  simulate(() => sim.with_crashes(() => {
    var switcher = start_readback() catch _ { return }
    for wanted in sets() {
      switcher.switch_to(wanted) catch _ { continue }
      expect_to_be_closed(wanted)
    }
  }))

  expect_no_harm()
}

test "faults and crashes in connect and disconnect never move another relay" {
  (Device.closed, Device.close_link_time) = (Set.of([at(4, 4), at(1, 1)]), 0s)
  simulate(() => sim.with_crashes(() => {
    var switcher = start_readback() catch _ { return }
    {
      switcher.disconnect([path(1, 1)])
      expect not Device.closed.has(at(1, 1))
    } catch _ {}

    switcher.connect([path(2, 1)]) catch _ { return }
    expect_to_be_closed([path(2, 1), path(4, 4)])
  }))

  expect Device.commands.all(command => command == :open(at(1, 1)) or command == :close(at(2, 1)))
  expect_no_harm()
}

test "scripts that connect at the same time keep each other's paths, and only one gets a column" {
  simulate(only: [], () => tasks.each_index(3, index => {
    loop {
      var switcher = start_readback() catch InUse {} {
        _ = tasks.sleep(30ms)
        continue
      }

      switcher.connect([path(index + 1, index + 1)])
      switcher.connect([path(index + 1, 4)]) catch :two_sources(_, _) {}
      return
    }
  }))

  expect Device.closed.has_all(Set.of([at(1, 1), at(2, 2), at(3, 3)])) and Device.closed.size == 4
  expect_no_harm()
}

test "scripts that run at the same time take turns, and keep the paths that they share" {
  simulate(only: [], () => tasks.each_index(3, index => {
    loop {
      var switcher = start_readback() catch InUse {} {
        _ = tasks.sleep(30ms)
        continue
      }

      wanted = [path(index + 1, 1), path(4, 4)]
      switcher.switch_to(wanted)
      expect_to_be_closed(wanted)
      return
    }
  }))

  expect_no_harm()
  expect Device.closures(at(4, 4)) == 1
}

test "a script that loses its lock during any wait leaves the next one's paths alone" {
  delay = 15ms * each(0..18)
  Device.closed = Set.of([at(3, 1)])
  var first = start_readback()
  _ = tasks.all(
    () => first.switch_to([path(1, 1)]) catch io.Error(_) {},
    () => {
      _ = tasks.sleep(delay)
      io.remove("wear/wear.lock")
      var second = start_readback()
      second.switch_to([path(2, 1)])
    },
  )

  expect_to_be_closed([path(2, 1)])
  expect not Device.has_joined_sources
}
