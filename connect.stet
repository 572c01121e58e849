// Makes or breaks some connections, and leaves the others as they are.

part of relays

// This isn't a case of Refusal, since a new case would break the scripts that match on that.
pub data ConnectionsUnknown {}

ConnectionsUnknown is Shown {
  fn text(self) -> Text {
    "it isn't known what's connected, so a switch has to come first"
  }
}

// Makes these connections, opens nothing, and returns once they've settled. It's refused if another
// row has one of their columns, or may have because the connections aren't known. That changes
// nothing, and any other failure is as for `switch_to`.
pub fn Switcher.connect(edit self, connections: [Connection])
    fails Refusal | ConnectionsUnknown | DeviceError | Interrupted | io.Error
    uses Device, Timer, files {
  given = layout.route(@layout, connections).relays()
  if @current is some(routing) {
    @move_to(layout.combine(@layout, routing.relays() + given))
  } else if connections.is_empty() {
    @wear_file.check_lock()
  } else {
    fail ConnectionsUnknown {}
  }
}

// Breaks these connections, closes nothing, and returns once they've settled. They may have several
// rows of one column. If the connections aren't known, it opens each of these, and they stay
// unknown. It fails as `switch_to` does.
pub fn Switcher.disconnect(edit self, connections: [Connection])
    fails Refusal | DeviceError | Interrupted | io.Error uses Device, Timer, files {
  given = layout.relays_of(@layout, connections)
  if @current is some(routing) { return @move_to(routing.after_opening(given)) }

  // A command may have been left on the link, as before `open_all`.
  if not given.is_empty() { @wait_for_link() }
  @carry_out(plan.open_blindly(given), has_just_answered: false)
}

// Asks the matrix, and makes these connections beside those in its answer. It's refused if two rows
// would then be on a column, and the connections then go by that answer.
pub fn ReadbackSwitcher.connect(edit self, connections: [Connection])
    fails Refusal | WrongRelays | DeviceError | Interrupted | io.Error
    uses Device, Readback, Timer, files, tasks {
  given = layout.route(@switcher.layout, connections).relays()
  closed = @ask()
  @start_from(closed)
  if not given.is_empty() { _ = layout.combine(@switcher.layout, closed + given) }

  closing = Set.of(given).difference(Set.of(closed)).keys()
  settles_first = not closing.is_empty() and not @releasing.is_empty()
  @move_just(closed, opening: [], closing: closing, settles_first: settles_first)
}

// Asks the matrix, and opens those of these connections that are in its answer. They may have
// several rows of one column.
pub fn ReadbackSwitcher.disconnect(edit self, connections: [Connection])
    fails Refusal | WrongRelays | DeviceError | Interrupted | io.Error
    uses Device, Readback, Timer, files, tasks {
  given = layout.relays_of(@switcher.layout, connections)
  closed = @ask()
  @start_from(closed)
  opening = Set.of(given).intersection(Set.of(closed)).keys()

  // A relay that was unexpectedly found open needs no command, but it may still conduct.
  settles_first = opening.is_empty() and given.any(relay => @releasing.has(relay))
  @move_just(closed, opening, closing: [], settles_first: settles_first)
}

// Moves these relays from where an answer had them, and asks again if there were any. A switch
// would open everything if that answer wasn't a set of connections, and this leaves the others
// alone.
fn ReadbackSwitcher.move_just(
  edit self,
  closed: [Relay],
  opening: [Relay],
  closing: [Relay],
  settles_first: Bool,
) {
  expected = Set.of(closed).difference(Set.of(opening)).keys() + closing
  steps = plan.open_then_close(opening, closing)
  @should_be_closed = expected
  @switcher.current = none
  {
    if settles_first { @switcher.settle() }
    @switcher.carry_out(steps, has_just_answered: true)
    if settles_first or not steps.is_empty() { @releasing = Set() }
    if not steps.is_empty() { @check(expected, closing, wants_nothing: false) }
  } catch e {
    @forget()
    fail e
  }

  @switcher.go_by(layout.routing_of(@switcher.layout, expected))
}
