// The relays of a matrix, and the sets of them that are safe to close together.

// The relay that joins a row to a column. Both are numbered from 1, as on the device.
pub data Relay { row: Int, column: Int }

// A set of closed relays. Each row is a source, so a column has room for only one.
pub type Routing { row_by_column: Map<Int, Int> = Map() }

pub fn Routing.new() -> Routing {
  claim every relay: Relay { not result.has(relay) }

  Routing {}
}

// Returns the row that's connected to a column.
pub fn Routing.source_of(self, column: Int) -> Int? { @row_by_column.get(column) }

pub fn Routing.has(self, relay: Relay) -> Bool { @source_of(relay.column) == relay.row }

pub fn Routing.is_empty(self) -> Bool { @row_by_column.is_empty() }

// Adds a relay, in place of any other on its column.
pub fn Routing.put(edit self, relay: Relay) { @row_by_column[relay.column] = relay.row }

// Lists the relays, in the order that their columns were added.
pub fn Routing.relays(self) -> List<Relay> {
  claim every relay: Relay { result.has(relay) == @has(relay) }
  claim result.all_distinct(relay => relay)

  @row_by_column.map((column, row) => Relay { row, column })
}

// Lists the relays that `other` doesn't have.
pub fn Routing.without(self, other: Routing) -> List<Relay> {
  claim every relay: Relay { result.has(relay) == (@has(relay) and not other.has(relay)) }
  claim result.all_distinct(relay => relay)

  @relays().filter(relay => not other.has(relay))
}

// Returns the relays that both have.
pub fn Routing.shared_with(self, other: Routing) -> Routing {
  claim every relay: Relay { result.has(relay) == (@has(relay) and other.has(relay)) }

  Routing {
    row_by_column: @row_by_column.filter((column, row) => other.has(Relay { row, column })),
  }
}

// Returns what's left when these relays are opened.
pub fn Routing.after_opening(self, relays: [Relay]) -> Routing {
  claim every relay: Relay { result.has(relay) == (@has(relay) and not relays.has(relay)) }

  opened = Set.of(relays)
  Routing {
    row_by_column: @row_by_column.filter((column, row) => not opened.has(Relay { row, column })),
  }
}
