// What's proved of every plan, in terms of a model of real relays that shares no code with the
// planner.

import ../plan { Step }
import ../routing { Relay, Routing }

// Whether a relay is closed after the first `done` steps. `start` has those that were closed
// before.
pub spec fn is_closed(start: [Relay], steps: [Step], done: Int, relay: Relay) -> Bool {
  if done <= 0 or done > steps.size { return start.has(relay) }

  step = steps[done - 1]
  step == :send(:close(relay))
    or not opens(step, relay) and is_closed(start, steps, done - 1, relay)
}

// A relay that has been told to open may go on conducting until the next settle.
pub spec fn may_conduct(start: [Relay], steps: [Step], done: Int, relay: Relay) -> Bool {
  if done <= 0 or done > steps.size { return start.has(relay) }

  is_closed(start, steps, done, relay)
    or steps[done - 1] != :settle and may_conduct(start, steps, done - 1, relay)
}

spec fn opens(step: Step, relay: Relay) -> Bool {
  step == :send(:open(relay)) or step == :send(:open_all)
}

// If the planner isn't told what's closed, then anything may be.
spec fn describes(current: Routing?, start: [Relay]) -> Bool {
  if current is some(routing) {
    every relay: Relay { start.has(relay) == routing.has(relay) }
  } else {
    true
  }
}

pub proof fn breaks_before_it_makes(current: Routing?, wanted: Routing) {
  spec steps = plan.plan(current, wanted)

  claim every break_at, step in steps {
    every make_at, other in steps {
      if step is :send(:open(_) | :open_all) and other is :send(:close(_)) {
        any wait_at in break_at..make_at { steps[wait_at] == :settle }
      }
    }
  }
}

// That includes the relay that's closing, so each close is a real closure.
pub proof fn closes_only_onto_a_dead_column(start: [Relay], current: Routing?, wanted: Routing) {
  require describes(current, start)

  spec steps = plan.plan(current, wanted)

  claim every done, step in steps {
    if step is :send(:close(relay)) {
      every row: Int { not may_conduct(start, steps, done, Relay { ..relay, row }) }
    }
  }

  breaks_before_it_makes(current, wanted)
  moves_just_the_difference(start, current, wanted)
  prove every done, step in steps {
    every other: Relay {
      if step is :send(:close(relay)) and other.column == relay.column {
        not may_conduct(start, steps, done, other)
      }
    }
  } by {
    why_it_conducts(start, steps, done, other)
  }
}

// The harm itself: sources that weren't joined at the start aren't joined after any step.
pub proof fn never_joins_two_sources(
  start: [Relay],
  current: Routing?,
  wanted: Routing,
  done: Int,
  a: Relay,
  b: Relay,
) {
  require describes(current, start)
  require a.column == b.column, a.row != b.row, not (start.has(a) and start.has(b))

  spec steps = plan.plan(current, wanted)

  claim not (may_conduct(start, steps, done, a) and may_conduct(start, steps, done, b))

  closes_only_onto_a_dead_column(start, current, wanted)
  if done > 0 {
    never_joins_two_sources(start, current, wanted, done - 1, a, b)
  }
}

pub proof fn ends_at_what_was_wanted(start: [Relay], current: Routing?, wanted: Routing) {
  require describes(current, start)

  spec steps = plan.plan(current, wanted)

  claim every relay: Relay {
    is_closed(start, steps, steps.size, relay) == wanted.has(relay)
  }

  moves_just_the_difference(start, current, wanted)
  prove every relay: Relay {
    is_closed(start, steps, steps.size, relay) == wanted.has(relay)
  } by {
    why_it_is_closed(start, steps, steps.size, relay)
  }
}

// So a script never uses a path whose relay is still moving.
pub proof fn waits_after_its_last_write(current: Routing?, wanted: Routing) {
  spec steps = plan.plan(current, wanted)

  claim steps.is_empty() or steps.last() == :settle
}

pub proof fn the_current_set_needs_no_steps(current: Routing, wanted: Routing) {
  require every relay: Relay { current.has(relay) == wanted.has(relay) }

  claim plan.plan(current, wanted).is_empty()
}

proof fn moves_just_the_difference(start: [Relay], current: Routing?, wanted: Routing) {
  require describes(current, start)

  spec steps = plan.plan(current, wanted)

  claim every at, step in steps {
    if step is :send(:close(relay)) {
      wanted.has(relay)
        and (every earlier in 0..at { steps[earlier] != step })
        and (not start.has(relay) or any i in 0..steps.size { opens(steps[i], relay) })
    }
  }

  claim every relay: Relay {
    if wanted.has(relay) {
      steps.has(:send(:close(relay)))
        or start.has(relay) and every i in 0..steps.size { not opens(steps[i], relay) }
    } else {
      not start.has(relay) or any i in 0..steps.size { opens(steps[i], relay) }
    }
  }
}

proof fn why_it_is_closed(start: [Relay], steps: [Step], done: Int, relay: Relay) {
  require 0 <= done <= steps.size

  claim is_closed(start, steps, done, relay)
    == (start.has(relay) and (every i in 0..done { not opens(steps[i], relay) })
      or any at in 0..done {
        steps[at] == :send(:close(relay)) and every i in at..done { not opens(steps[i], relay) }
      })

  if done > 0 { why_it_is_closed(start, steps, done - 1, relay) }
}

pub proof fn why_it_conducts(start: [Relay], steps: [Step], done: Int, relay: Relay) {
  require 0 <= done <= steps.size

  claim if may_conduct(start, steps, done, relay)
      and every i in 0..done { steps[i] != :send(:close(relay)) } {
    start.has(relay) and every i in 0..done {
      every later in i..done { not (opens(steps[i], relay) and steps[later] == :settle) }
    }
  }

  if done > 0 { why_it_conducts(start, steps, done - 1, relay) }
}
