// Works out what a ReadbackSwitcher does between one answer from the matrix and the next.

import ./proofs/history
import ./plan { Step }
import ./routing { Relay }

// A move only opens or only closes. A switch makes one of each, and `connect` and `disconnect` make
// one. In each way to plan one, `closed` is what the last answer listed.
pub type Move {
  pub readonly from: ProofOnly<List<Relay>>,
  pub readonly steps: List<Step>,
  pub readonly expected: List<Relay>,  // what the next answer should list
  pub readonly closing: List<Relay> = [],
  asked_to_open: List<Relay> = [],  // This includes any that were open already.
}
  // Nothing closes onto a column that's taken, or that another of its relays takes.
  claim history.can_follow(history.leading_to(@from), @steps)
  claim every relay: Relay { @closing.has(relay) == @steps.has(:send(:close(relay))) }
  claim @closing.all_distinct(relay => relay)
  claim @steps.is_empty() or @steps.last() == :settle
  claim if @steps.is_empty() {
    every relay: Relay { @expected.has(relay) == @from.has(relay) }
  }

pub fn Move.open_all(closed: [Relay]) -> Move {
  claim result.from == closed and result.expected.is_empty()
  claim result.steps == [:send(:open_all), :settle]

  Move { from: proof_only(closed), steps: [:send(:open_all), :settle], expected: [] }
}

// Opens those of `given` that are closed, and leaves the others.
pub fn Move.open(closed: [Relay], given: [Relay]) -> Move {
  claim result.from == closed
  claim every relay: Relay {
    result.expected.has(relay) == (closed.has(relay) and not given.has(relay))
  }

  claim every step in result.steps {
    step is :settle or step is :send(:open(relay)) and closed.has(relay) and given.has(relay)
  }

  claim result.steps.is_empty() == every relay in given { not closed.has(relay) }

  unwanted = Set.of(given)
  opening = unwanted.intersection(Set.of(closed.filter(relay => unwanted.has(relay)))).keys()
  Move {
    from: proof_only(closed),
    steps: plan.open_then_close(opening, []),
    expected: closed.filter(relay => not unwanted.has(relay)),
    asked_to_open: given,
  }
}

// Closes those of `all` that are open. It has to list those that are closed as well.
pub fn Move.close_the_rest(closed: [Relay], all: [Relay]) -> Move {
  proved require every relay in closed { all.has(relay) }
  proved require every a in all {
    every b in all { closed.has(a) or a.column != b.column or a == b }
  }

  claim result.from == closed and result.expected == all
  claim every step in result.steps {
    step is :settle or step is :send(:close(relay)) and all.has(relay) and not closed.has(relay)
  }

  claim result.steps.is_empty() == every relay in all { closed.has(relay) }

  there = Set.of(closed)
  closing = Set.of(all.filter(relay => not there.has(relay))).keys()
  proof history.a_dead_column_can_close(closed, [], closing)
  Move {
    from: proof_only(closed),
    steps: plan.open_then_close([], closing),
    expected: all,
    closing,
  }
}

// A relay that's releasing may still conduct. So it has to settle before any close, and before a
// request to open it succeeds. A move that sends an open waits long enough anyway.
pub fn Move.has_to_wait_for(self, releasing: Set<Relay>) -> Bool {
  if @steps.is_empty() {
    @asked_to_open.any(relay => releasing.has(relay))
  } else {
    not @closing.is_empty() and not releasing.is_empty()
  }
}
