// A switch in two halves, so that a script can set up its instruments while the paths are dead.

part of relays

// The old paths are broken and the new ones aren't made yet. A script can't drop one of these, so
// it has to choose between `commit` and `roll_back`.
//
// Both plan again from what's connected by then. So they're safe even if the script has switched
// in between.
pub unique type Transaction { before: List<Connection>, wanted: List<Connection> } must finish

// Opens the connections that aren't wanted, and waits for them to settle. It closes nothing. It
// fails as `switch_to` does, and there's then no transaction to finish.
pub fn Switcher.begin(edit self, wanted: [Connection]) -> Transaction
    fails Refusal | DeviceError | Interrupted | io.Error uses Device, Timer, files {
  // It leaves just the connections that are both there and wanted.
  claim if succeeds {
    every relay: Relay {
      @has(relay) == ((old self).has(relay) and @layout.asks_for(wanted, relay))
    }
  }

  claim before Device.send(command) { command is not :close(_) }
  claim if (old self).has_just(wanted) { Device.send never called }

  // The transaction remembers both ways out.
  claim if succeeds {
    result.wanted == wanted and @current is not none and @layout.allows(result.before)
  }

  claim if succeeds {
    every relay: Relay {
      @layout.asks_for(result.before, relay) == (old self).has(relay)
    }
  }

  claim if @layout.allows(wanted) {
    succeeds or was_let_down()
  } else {
    fails Refusal and Switcher.carry_out never called and identical(@current, old @current)
  }

  target = layout.routing_for_request(@layout, wanted)

  // If it isn't known what's connected, everything opens, and there's nothing to go back to.
  before = @connections() else []
  @move_to((@current else Routing()).shared_with(target))
  Transaction { before, wanted }
}

// Makes the connections that `begin` was asked for. The transaction is over even if this fails.
pub fn Switcher.commit(edit self, take transaction: Transaction)
    fails Refusal | DeviceError | Interrupted | io.Error uses Device, Timer, files {
  claim if succeeds { @has_just(old transaction.wanted) }
  claim if @layout.allows(old transaction.wanted) { succeeds or was_let_down() }
  claim if (old self).has_just(old transaction.wanted) { Device.send never called }

  Transaction { wanted, .. } = take transaction
  @switch_to(wanted)
}

// Goes back to the connections from before `begin`. Closing a relay again wears it, and is counted.
// The transaction is over even if this fails.
pub fn Switcher.roll_back(edit self, take transaction: Transaction)
    fails Refusal | DeviceError | Interrupted | io.Error uses Device, Timer, files {
  claim if succeeds { @has_just(old transaction.before) }
  claim if @layout.allows(old transaction.before) { succeeds or was_let_down() }
  claim if (old self).has_just(old transaction.before) { Device.send never called }

  Transaction { before, .. } = take transaction
  @switch_to(before)
}

// Asks the matrix, and then does as `Switcher.begin` does. A rollback returns to what that answer
// showed, or to no connections if it called for opening everything.
pub fn ReadbackSwitcher.begin(edit self, wanted: [Connection]) -> Transaction
    fails Refusal | WrongRelays | DeviceError | Interrupted | io.Error
    uses Device, Readback, Timer, files, tasks {
  spec matrix = old @switcher.layout

  claim before Device.send(command) { command is not :close(_) }

  // The matrix has said, after the last command, that only wanted relays are closed.
  claim if succeeds {
    has_asked_since_each_command()
      and @switcher.current is some(kept)
      and has_said_just(kept)
      and every relay: Relay { not kept.has(relay) or matrix.asks_for(wanted, relay) }
  }

  // The transaction remembers both ways out, and the way back is the answer before any command.
  claim if succeeds { result.wanted == wanted }
  claim before ReadbackSwitcher.start_from(_, first) { is_first_answer(first) }
  claim if succeeds {
    any ReadbackSwitcher.start_from(_, first) returned _ {
      every relay: Relay {
        matrix.asks_for(result.before, relay) == (matrix.can_keep(first) and first.has(relay))
      }
    }
  }

  claim if matrix.allows(wanted) {
    succeeds or @has_forgotten()
  } else {
    fails Refusal and Readback.ask never called and Device.send never called
  }

  target = layout.routing_for_request(@switcher.layout, wanted)
  found = @break_paths(target)
  before = layout.connections_in(@switcher.layout, found)
  Transaction { before, wanted }
}

pub fn ReadbackSwitcher.commit(edit self, take transaction: Transaction)
    fails Refusal | WrongRelays | DeviceError | Interrupted | io.Error
    uses Device, Readback, Timer, files, tasks {
  claim never uses Device except [ReadbackSwitcher.switch_to]
  claim before ReadbackSwitcher.switch_to(_, given) { given == old transaction.wanted }
  claim if succeeds { ReadbackSwitcher.switch_to returned _ }

  Transaction { wanted, .. } = take transaction
  @switch_to(wanted)
}

pub fn ReadbackSwitcher.roll_back(edit self, take transaction: Transaction)
    fails Refusal | WrongRelays | DeviceError | Interrupted | io.Error
    uses Device, Readback, Timer, files, tasks {
  claim never uses Device except [ReadbackSwitcher.switch_to]
  claim before ReadbackSwitcher.switch_to(_, given) { given == old transaction.before }
  claim if succeeds { ReadbackSwitcher.switch_to returned _ }

  Transaction { before, .. } = take transaction
  @switch_to(before)
}
