// Carries the proofs about one plan over to all of a Switcher's plans, one after another.
//
// A history is the steps that have been taken, and `start` is whatever was closed before them.

import ../plan { Step }
import ./plans { is_closed, may_conduct }
import ../routing { Relay, Routing }

// Just these relays are closed, and no other still conducts.
pub spec fn has_settled_at(history: [Step], routing: Routing) -> Bool {
  every start: List<Relay> {
    every relay: Relay {
      is_closed(start, history, history.size, relay) == routing.has(relay)
        and may_conduct(start, history, history.size, relay) == routing.has(relay)
    }
  }
}

// If these steps come next, each close is onto a column where nothing conducts.
pub spec fn can_follow(history: [Step], steps: [Step]) -> Bool {
  every start: List<Relay> {
    every done, step in steps {
      every other: Relay {
        if step is :send(:close(relay)) and other.column == relay.column {
          not may_conduct(start, history + steps, history.size + done, other)
        }
      }
    }
  }
}

pub proof fn a_plan_can_follow(history: [Step], current: Routing?, wanted: Routing) {
  require if current is some(routing) { has_settled_at(history, routing) }

  spec steps = plan.plan(current, wanted)

  claim can_follow(history, steps)

  prove every start: List<Relay> {
    every done, step in steps {
      every other: Relay {
        if step is :send(:close(relay)) and other.column == relay.column {
          not may_conduct(start, history + steps, history.size + done, other)
        }
      }
    }
  } by {
    spec middle = closed_before(current, other, true)
    plans.closes_only_onto_a_dead_column(middle, current, wanted)
    carries_on(start, history, middle, steps, done, other)
  }
}

pub proof fn a_plan_settles(history: [Step], current: Routing?, wanted: Routing) {
  require if current is some(routing) { has_settled_at(history, routing) }

  spec steps = plan.plan(current, wanted)

  claim has_settled_at(history + steps, wanted)

  prove every start: List<Relay> {
    every relay: Relay {
      is_closed(start, history + steps, history.size + steps.size, relay) == wanted.has(relay)
    }
  } by {
    spec middle = closed_before(current, relay, is_closed(start, history, history.size, relay))
    plans.ends_at_what_was_wanted(middle, current, wanted)
    carries_on(start, history, middle, steps, steps.size, relay)
  }
}

// A history that leaves just these relays closed, even if they have two rows on a column.
pub spec fn leading_to(closed: [Relay]) -> [Step] {
  [:send(:open_all), :settle] + closed.map(relay => Step.send(:close(relay))) + [:settle]
}

pub proof fn a_dead_column_can_close(closed: [Relay], opening: [Relay], closing: [Relay]) {
  require closing.all_distinct(relay => relay.column)
  require every relay in closing {
    every other in closed { other.column != relay.column }
  }

  spec history = leading_to(closed)
  spec steps = plan.open_then_close(opening, closing)

  claim can_follow(history, steps)

  prove every start: List<Relay> {
    every done, step in steps {
      every other: Relay {
        if step is :send(:close(relay)) and other.column == relay.column {
          not may_conduct(start, history + steps, history.size + done, other)
        }
      }
    }
  } by {
    plans.why_it_conducts(start, history + steps, history.size + done, other)
  }
}

// The relays to start a plan's proof from. If they aren't known, only `relay` matters.
spec fn closed_before(current: Routing?, relay: Relay, has_relay: Bool) -> [Relay] {
  if current is some(routing) { routing.relays() } else if has_relay { [relay] } else { [] }
}

// The steps after a history move a relay as they would on their own, starting from `middle`.
proof fn carries_on(
  start: [Relay],
  history: [Step],
  middle: [Relay],
  steps: [Step],
  done: Int,
  relay: Relay,
) {
  require 0 <= done <= steps.size

  spec all = history + steps

  claim if middle.has(relay) == is_closed(start, history, history.size, relay) {
    is_closed(start, all, history.size + done, relay) == is_closed(middle, steps, done, relay)
  }

  claim if middle.has(relay) or not may_conduct(start, history, history.size, relay) {
    (is_closed(middle, steps, done, relay) or not is_closed(start, all, history.size + done, relay))
      and (may_conduct(middle, steps, done, relay)
        or not may_conduct(start, all, history.size + done, relay))
  }

  if done > 0 { carries_on(start, history, middle, steps, done - 1, relay) }
}
