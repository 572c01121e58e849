// Works out the writes that take a matrix from one set of connections to another.

import ./routing { Relay, Routing }

// One write to the device.
pub type Command = open_all | open(Relay) | close(Relay)

pub type Step = send(Command) | settle

// Every break comes before any make, with a wait between them. A last wait lets the new paths
// settle before a script uses them. `current` is none if it isn't known which relays are closed.
pub fn plan(current: Routing?, wanted: Routing) -> List<Step> {
  routing = current else return phase([:open_all]) + phase(wanted.relays().map(r => :close(r)))

  open_then_close(routing.without(wanted), wanted.without(routing))
}

pub fn open_then_close(opening: [Relay], closing: [Relay]) -> List<Step> {
  phase(opening.map(relay => :open(relay))) + phase(closing.map(relay => :close(relay)))
}

// Opens these relays when it isn't known which are closed. A killed script or a failed write may
// have cut a line short, and the first command would be lost on the end of it. So that's repeated.
pub fn open_blindly(relays: [Relay]) -> List<Step> {
  claim every relay in relays { result.has(:send(:open(relay))) }

  open_then_close(relays.first_items(1) + relays, [])
}

fn phase(commands: [Command]) -> List<Step> {
  if commands.is_empty() { [] } else { commands.map(command => Step.send(command)) + [:settle] }
}
