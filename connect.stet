// Makes or breaks some connections, and leaves the others as they are.

part of relays

// This isn't a case of Refusal, since a new case would break the scripts that match on that.
pub data ConnectionsUnknown {}

ConnectionsUnknown is Shown {
  fn text(self) -> Text {
    "it isn't known what's connected, so a switch has to come first"
  }
}

// Makes these connections, opens nothing, and returns once they've settled. It's refused if another
// row has one of their columns, or may have because the connections aren't known. That changes
// nothing, and any other failure is as for `switch_to`.
pub fn Switcher.connect(edit self, connections: [Connection])
    fails Refusal | ConnectionsUnknown | DeviceError | Interrupted | io.Error
    uses Device, Timer, files {
  given = layout.route(@layout, connections).relays()
  if @current is some(routing) {
    @move_to(layout.combine(@layout, routing.relays() + given))
  } else if connections.is_empty() {
    @wear_file.check_lock()
  } else {
    fail ConnectionsUnknown {}
  }
}
