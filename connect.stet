// Makes or breaks some connections, and leaves the others as they are.

part of relays

// This isn't a case of Refusal, since a new case would break the scripts that match on that.
pub data ConnectionsUnknown {}

ConnectionsUnknown is Shown {
  fn text(self) -> Text {
    "it isn't known what's connected, so a switch has to come first"
  }
}

// Makes these connections, opens nothing, and returns once they've settled. It's refused if another
// row has one of their columns, or may have because the connections aren't known. That changes
// nothing, and any other failure is as for `switch_to`.
pub fn Switcher.connect(edit self, connections: [Connection])
    fails Refusal | ConnectionsUnknown | DeviceError | Interrupted | io.Error
    uses Device, Timer, files {
  spec was = old self

  claim before Device.send(command) {
    command is :close(relay) and was.layout.asks_for(connections, relay) and not was.has(relay)
  }

  claim if succeeds {
    every relay: Relay {
      @has(relay) == (was.has(relay) or @layout.asks_for(connections, relay))
    }
  }

  claim if succeeds { (@current is none) == (was.current is none) }
  claim if succeeds { has_settled_since_each_command() and has_lock() }

  // It refuses just the lists that it has to, and then does nothing.
  claim if was.can_connect(connections) {
    succeeds or @current is none and was_let_down()
  } else {
    (fails Refusal or fails ConnectionsUnknown)
      and Device.send never called
      and identical(@current, was.current)
  }

  given = layout.routing_for_request(@layout, connections).relays()
  if @current is some(routing) {
    @move_to(layout.routing_for_relays(@layout, routing.relays() + given))
  } else if connections.is_empty() {
    @folder.fail_unless_lock_was_always_kept()
  } else {
    fail ConnectionsUnknown {}
  }
}

// Breaks these connections, closes nothing, and returns once they've settled. They may have several
// rows of one column. If the connections aren't known, it opens each of these, and they stay
// unknown. It fails as `switch_to` does.
pub fn Switcher.disconnect(edit self, connections: [Connection])
    fails Refusal | DeviceError | Interrupted | io.Error uses Device, Timer, files {
  spec was = old self

  claim before Device.send(command) {
    command is :open(relay)
      and was.layout.asks_for(connections, relay)
      and (was.has(relay) or was.current is none)
  }

  claim if succeeds {
    every relay: Relay {
      @has(relay) == (was.has(relay) and not @layout.asks_for(connections, relay))
    }
  }

  // Even from an unknown state, each of them has been opened and has settled.
  claim if succeeds and was.current is none {
    every relay: Relay {
      not @layout.asks_for(connections, relay) or Device.send(:open(relay)) returned _
    }
  }

  claim if succeeds { (@current is none) == (was.current is none) }
  claim if succeeds { has_settled_since_each_command() and has_lock() }
  claim if @layout.has_all_names_of(connections) {
    succeeds or @current is none and was_let_down()
  } else {
    fails Refusal and Device.send never called and identical(@current, was.current)
  }

  given = layout.relays_for_request(@layout, connections)
  if @current is some(routing) { return @move_to(routing.after_opening(given)) }

  @carry_out_blindly(plan.open_blindly(given))
}

// Asks the matrix, and makes these connections beside those in its answer. It's refused if two rows
// would then be on a column, and the connections then go by that answer.
pub fn ReadbackSwitcher.connect(edit self, connections: [Connection])
    fails Refusal | WrongRelays | DeviceError | Interrupted | io.Error
    uses Device, Readback, Timer, files, tasks {
  spec matrix = old @switcher.layout

  claim before Device.send(command) {
    command is :close(relay) and matrix.asks_for(connections, relay)
  }

  // No relay closes until the matrix has said that its column is free, and no other has two rows.
  claim before Device.send(command) {
    command is :close(relay)
      and last Readback.ask returned :closed(relays)
      and layout.has_one_row_per_column(relays)
      and every other in relays { other.column != relay.column }
  }

  // The last answer came once the relays had settled, and it's the first one with these added.
  claim if succeeds {
    has_settled_since_each_command() and has_asked_since_each_command()
  }

  claim before Readback.ask() { has_settled_since_each_command() }
  claim before ReadbackSwitcher.start_from(_, first) { is_first_answer(first) }
  claim if succeeds {
    any ReadbackSwitcher.start_from(_, first) returned _ {
      last Readback.ask returned :closed(relays) and every relay: Relay {
        relays.has(relay) == (first.has(relay) or matrix.asks_for(connections, relay))
      }
    }
  }

  claim if succeeds { @goes_by_the_last_answer() }
  claim if not matrix.allows(connections) { fails Refusal and Readback.ask never called }
  claim if fails Refusal and matrix.allows(connections) {
    last Readback.ask returned :closed(relays)
      and not layout.has_one_row_per_column(
        relays + layout.routing_for_request(matrix, connections).relays()
      )
  }

  claim if fails Refusal { Device.send never called } else { succeeds or @has_forgotten() }

  given = layout.routing_for_request(@switcher.layout, connections).relays()
  closed = @ask()
  @start_from(closed)
  all = closed + given
  if not given.is_empty() { _ = layout.routing_for_relays(@switcher.layout, all) }
  closing = Move.close_the_rest(closed, all)
  prove every relay: Relay {
    closing.expected.has(relay) == (closed.has(relay) or matrix.asks_for(connections, relay))
  }

  @move_and_check(closing)
  prove has_listed_just(closing.expected)
}

// Asks the matrix, and opens those of these connections that are in its answer. They may have
// several rows of one column.
pub fn ReadbackSwitcher.disconnect(edit self, connections: [Connection])
    fails Refusal | WrongRelays | DeviceError | Interrupted | io.Error
    uses Device, Readback, Timer, files, tasks {
  spec matrix = old @switcher.layout

  claim before Device.send(command) {
    command is :open(relay)
      and matrix.asks_for(connections, relay)
      and last Readback.ask returned :closed(relays)
      and relays.has(relay)
  }

  // The last answer came once the relays had settled, and it's the first one without these.
  claim if succeeds {
    has_settled_since_each_command() and has_asked_since_each_command()
  }

  claim before Readback.ask() { has_settled_since_each_command() }
  claim before ReadbackSwitcher.start_from(_, first) { is_first_answer(first) }
  claim if succeeds {
    any ReadbackSwitcher.start_from(_, first) returned _ {
      last Readback.ask returned :closed(relays) and every relay: Relay {
        relays.has(relay) == (first.has(relay) and not matrix.asks_for(connections, relay))
      }
    }
  }

  claim if succeeds { @goes_by_the_last_answer() }
  claim if matrix.has_all_names_of(connections) {
    succeeds or not fails Refusal and @has_forgotten()
  } else {
    fails Refusal and Readback.ask never called and Device.send never called
  }

  given = layout.relays_for_request(@switcher.layout, connections)
  closed = @ask()
  @start_from(closed)
  opening = Move.open(closed, given)
  @move_and_check(opening)
  prove has_listed_just(opening.expected)
}

spec fn Switcher.can_connect(self, connections: [Connection]) -> Bool {
  connections.is_empty()
    or @current is not none and @layout.allows(connections) and every a: Relay {
      every b: Relay {
        if @has(a) and @layout.asks_for(connections, b) and a.column == b.column { a == b }
      }
    }
}

spec fn ReadbackSwitcher.goes_by_the_last_answer(self) -> Bool {
  last Readback.ask returned :closed(relays) and @switcher.goes_by(relays)
}
