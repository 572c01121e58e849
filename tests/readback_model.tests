// Runs generated scripts on a ReadbackSwitcher and on a plain model of its rules, while relays weld
// or die and people meddle with the matrix.

import relays { Connection, Device, DeviceError, Line, Readback, Refusal, Relay, WrongRelays }
import system { FakeDisk }
import ./bench { Call, Either, at, layout, matrix, open_all, path, question, start_readback }

with Device, Readback = matrix()
with Fs, Disk, FileInfo, FileControl = FakeDisk.new()

type Number = Int where 1 <= it <= 2
type Paths = [Number?; 2]  // Each column's row.
type Mishap = weld(Number, Number) | die(Number, Number) | close_by_hand(Number, Number) | reset

type Action =
  | make(Call, Paths)
  | clear_column(Number)
  | take_reading
  | restart
  | suffer(Mishap)
  | stray_relay
  | set_silent(Bool)

type Script = List<Action> where it.size <= 16
type Outcome = done | refused | unanswered | wrong(Set<Relay>, Set<Relay>)

// `closed` and `lines` start each call as the matrix's own.
type Model { closed: Set<Relay> = Set(), lines: List<Line> = [], closures: List<Relay> = [] }

fn is_usable(closed: Set<Relay>) -> Bool {
  closed.all(a => a.row <= 4 and closed.all(b => a.column != b.column or a == b))
}

fn Model.check(edit self, expected: Set<Relay>) -> Outcome {
  @lines.push(question)
  if @closed == expected { return :done }

  :wrong(@closed.difference(expected), expected.difference(@closed))
}

fn Model.open_unwanted(edit self, wanted: Set<Relay>) -> Outcome {
  @lines.push(question)
  if Device.is_silent {
    if wanted.is_empty() {
      @lines.push(open_all)
      @closed = @closed.intersection(Device.welded)
    }

    return :unanswered
  }

  kept = if is_usable(@closed) { @closed.intersection(wanted) } else { Set<Relay>() }
  if kept == @closed { return :done }

  if is_usable(@closed) {
    for relay in @closed.difference(kept) { @lines.push(:command(:open(relay))) }
  } else {
    @lines.push(open_all)
  }

  @closed = kept.union(@closed.intersection(Device.welded))
  @check(kept)
}

fn Model.switch_to(edit self, wanted: Set<Relay>) -> Outcome {
  outcome = @open_unwanted(wanted)
  if outcome != :done { outcome } else { @close_the_rest(wanted) }
}

fn Model.close_the_rest(edit self, wanted: Set<Relay>) -> Outcome {
  if @closed == wanted { return :done }

  for relay in wanted.difference(@closed) {
    @lines.push(:command(:close(relay)))
    if not Device.dead.has(relay) {
      @closed.add(relay)
      @closures.push(relay)
    }
  }

  @check(wanted)
}

fn Model.connect(edit self, given: Set<Relay>) -> Outcome {
  @lines.push(question)
  if Device.is_silent { return :unanswered }

  all = @closed.union(given)
  has_two_sources = all.any(a => all.any(b => a.column == b.column and a != b))
  if has_two_sources and not given.is_empty() { :refused } else { @close_the_rest(all) }
}

fn Model.disconnect(edit self, given: Set<Relay>) -> Outcome {
  @lines.push(question)
  if Device.is_silent { return :unanswered }

  others = @closed.difference(given)
  if others == @closed { return :done }

  for relay in @closed.intersection(given) { @lines.push(:command(:open(relay))) }
  @closed = others.union(@closed.intersection(Device.welded))
  @check(others)
}

fn Model.make(edit self, wanted: Set<Relay>, call: Call) -> Outcome {
  if call is :switch_to { return @switch_to(wanted) }
  if call is :connect { return @connect(wanted) }
  if call is :disconnect { return @disconnect(wanted) }

  before = if is_usable(@closed) { copy @closed } else { Set<Relay>() }
  outcome = @open_unwanted(wanted)
  if outcome != :done {
    outcome
  } else {
    @switch_to(if call is :begin_and_commit { wanted } else { before })
  }
}

fn outcome_of(edit switcher: Either, wanted: [Connection], call: Call) -> Outcome {
  switcher.make(call, wanted) catch error {
    if error is Refusal(_) {
      expect_to_know_the_connections(switcher)
      return :refused
    }

    expect switcher.connections() is none
    return match error {
      WrongRelays(wrong) => :wrong(Set.of(wrong.wrongly_closed), Set.of(wrong.wrongly_open))
      DeviceError(_) => :unanswered
      else => panic("{error}")
    }
  }

  expect_to_know_the_connections(switcher)
  :done
}

fn expect_to_know_the_connections(switcher: Either) {
  listed = switcher.connections().map(all => Set.of(all.map(one => layout().relay(one))))
  expect listed == if is_usable(Device.closed) { some(Device.closed) } else { none }
}

// No rule gives the order of the opens, or of the closes, between two questions.
fn between_questions(lines: [Line]) -> List<Set<Line>> {
  var groups: List<Set<Line>> = [Set()]
  for line in lines {
    if line == question { groups.push(Set()) } else { groups[groups.size - 1].add(line) }
  }

  groups
}

fn suffer(mishap: Mishap) {
  match mishap {
    :weld(row, column) => Device.welded.add(at(row, column))
    :die(row, column) => Device.dead.add(at(row, column))
    :close_by_hand(row, column) => Device.closed.add(at(row, column))
    :reset => Device.reset()
  }
}

fn expect_to_agree(edit switcher: Either, edit model: Model, wanted: [Relay], call: Call) {
  (model.closed, model.lines, Device.lines) = (Device.closed, [], [])
  expected = model.make(Set.of(wanted), call)
  expect outcome_of(edit switcher, wanted.map(relay => path(relay.row, relay.column)), call)
    == expected
  expect Device.closed == model.closed and Device.lines.size == model.lines.size
  expect between_questions(Device.lines) == between_questions(model.lines)
}

test "what's sent, what's reported and the counts agree with a model" (script: Script) {
  var switcher = Either.asking(start_readback()), model = Model {}
  for action in script {
    match action {
      :make(call, paths) => {
        wanted = [1, 2].filter_map(column => paths[column - 1].map(row => at(row, column)))
        expect_to_agree(edit switcher, edit model, wanted, call)
      }
      :clear_column(column) => {
        expect_to_agree(edit switcher, edit model, [at(1, column), at(2, column)], :disconnect)
      }
      :take_reading => if not Device.is_silent {
        expect edit switcher is :asking(asking) and Set.of(asking.take_reading()) == Device.closed
        expect_to_know_the_connections(switcher)
      }
      :restart => {
        _ = take switcher
        switcher = Either.asking(start_readback())
      }
      :suffer(mishap) => suffer(mishap)
      :stray_relay => Device.closed.add(at(5, 3))
      :set_silent(is_silent) => Device.is_silent = is_silent
    }

    for wear in switcher.wear() {
      expect wear.closures == model.closures.count(relay => relay == wear.relay)
      expect wear.closures == Device.closures(wear.relay) and wear.unconfirmed == 0
    }
  }

  expect not Device.has_joined_sources
}
