// Describes a matrix, and turns the names that scripts use into its relays.

import ./routing { Relay, Routing }

// A path from the source on a row to whatever is on a column.
pub data Connection { row: Text, column: Text }

Connection is Shown {
  fn text(self) -> Text { "{@row} to {@column}" }
}

pub type LayoutError =
  | repeated_row(Text)
  | repeated_column(Text)
  | settle_time_not_positive
  | rated_life_not_positive
  | command_time_negative

LayoutError is Shown {
  fn text(self) -> Text {
    match self {
      :repeated_row(name) => "two rows are named {name}"
      :repeated_column(name) => "two columns are named {name}"
      :settle_time_not_positive => "the settle time has to be more than zero"
      :rated_life_not_positive => "the rated life has to be at least one closure"
      :command_time_negative => "the command time can't be less than zero"
    }
  }
}

// Why a set of connections can't be made.
pub type Refusal = unknown_row(Text) | unknown_column(Text) | two_sources(Connection, Connection)

Refusal is Shown {
  fn text(self) -> Text {
    match self {
      :unknown_row(name) => "no row is named {name}"
      :unknown_column(name) => "no column is named {name}"
      :two_sources(a, b) => "{a.row} and {b.row} can't both be connected to {a.column}"
    }
  }
}

pub type Layout {
  pub readonly rows: List<Text>,
  pub readonly columns: List<Text>,
  pub readonly settle_time: Duration,
  pub readonly rated_life: Int,
  pub readonly command_time: Duration,
  row_numbers: Map<Text, Int>,
  column_numbers: Map<Text, Int>,
}
  claim is_numbering(@row_numbers, @rows), is_numbering(@column_numbers, @columns)
  claim @settle_time > 0s, @command_time >= 0s

// Each name has its place in the list, counting from 1, and nothing else has a number.
spec fn is_numbering(numbers: Map<Text, Int>, names: [Text]) -> Bool {
  (every index, name in names { numbers.get(name) == index + 1 })
    and every name, number in numbers { names.get(number - 1) == name }
}

// `rows` and `columns` name all of the matrix's lines, in the device's order. `settle_time` is how
// long a relay may still be moving after its command has reached the matrix. `rated_life` is how
// many closures a relay is rated for. `command_time` is the longest that one command takes to reach
// the matrix, once those before it have.
pub fn Layout.new(
  rows: [Text],
  columns: [Text],
  settle_time: Duration,
  rated_life: Int,
  command_time: Duration = 0s,
) -> Layout fails LayoutError {
  claim if succeeds {
    result.rows == rows
      and result.columns == columns
      and result.settle_time == settle_time
      and result.rated_life == rated_life
      and result.command_time == command_time
  }

  if settle_time <= 0s { fail LayoutError.settle_time_not_positive }
  if rated_life <= 0 { fail LayoutError.rated_life_not_positive }
  if command_time < 0s { fail LayoutError.command_time_negative }

  row_numbers = number_names(rows, name => :repeated_row(name))
  column_numbers = number_names(columns, name => :repeated_column(name))
  Layout { rows, columns, settle_time, rated_life, command_time, row_numbers, column_numbers }
}

// A layout for a matrix that's asked which relays are closed. It's a type of its own so that it
// can't be given to a plain Switcher, which would ask nothing.
pub type ReadbackLayout { pub readonly layout: Layout, pub readonly answer_time: Duration }
  claim @answer_time > 0s

pub data AnswerTimeNotPositive {}

AnswerTimeNotPositive is Shown {
  fn text(self) -> Text { "the answer time has to be more than zero" }
}

// `answer_time` is the longest from writing a question to having its whole answer.
pub fn Layout.with_answer_time(self, answer_time: Duration) -> ReadbackLayout
    fails AnswerTimeNotPositive {
  claim succeeds == (answer_time > 0s)
  claim if succeeds {
    identical(result.layout, self) and result.answer_time == answer_time
  }

  if answer_time <= 0s { fail AnswerTimeNotPositive {} }

  ReadbackLayout { layout: self, answer_time }
}

fn number_names(names: [Text], repeated: fn(Str) -> LayoutError) -> Map<Text, Int> {
  claim if succeeds { is_numbering(result, names) }

  var numbers = Map<Text, Int>()
  for index, name in names {
    if numbers.has(name) { fail repeated(name) }
    numbers[name] = index + 1
  }

  numbers
}

// Returns the relay that makes a connection.
pub fn Layout.relay(self, connection: Connection) -> Relay fails Refusal {
  claim succeeds == @has_names_of(connection)
  claim if succeeds {
    every relay: Relay { @joins(relay, connection) == (relay == result) }
  }

  Connection { row, column } = connection
  Relay {
    row: @row_numbers.get(row) else fail Refusal.unknown_row(row),
    column: @column_numbers.get(column) else fail Refusal.unknown_column(column),
  }
}

// Returns the connection that one of this matrix's relays makes.
pub fn Layout.connection(self, relay: Relay) -> Connection {
  require 1 <= relay.row <= @rows.size, 1 <= relay.column <= @columns.size
  claim @joins(relay, result)

  Connection { row: @rows[relay.row - 1], column: @columns[relay.column - 1] }
}

// Lists a routing's connections by column.
pub fn connections_in(layout: Layout, routing: Routing) -> List<Connection> {
  proved require covers(layout, routing)
  claim layout.allows(result)
  claim every relay: Relay { layout.asks_for(result, relay) == routing.has(relay) }

  routing.relays().sorted_by(relay => relay.column).map(relay => layout.connection(relay))
}

// Lists each connection's relay once, and allows several rows on a column.
pub fn relays_for_request(layout: Layout, connections: [Connection]) -> List<Relay> fails Refusal {
  claim succeeds == layout.has_all_names_of(connections)
  claim if succeeds {
    every relay: Relay { result.has(relay) == layout.asks_for(connections, relay) }
  }

  var relays = Set<Relay>()
  for done, connection in connections {
    invariant every relay: Relay {
      relays.has(relay) == layout.asks_for(connections[..done], relay)
    }

    relays.add(layout.relay(connection))
  }

  relays.keys()
}

// Returns what a script asks to have connected. It does no harm to list a connection twice.
pub fn routing_for_request(layout: Layout, connections: [Connection]) -> Routing fails Refusal {
  claim succeeds == layout.allows(connections)
  claim if succeeds { covers(layout, result) }
  claim if succeeds {
    every relay: Relay { result.has(relay) == layout.asks_for(connections, relay) }
  }

  var relays = List<Relay>()
  for connection in connections {
    relay = layout.relay(connection) catch unknown_name {
      // The refusal is for the first fault in the list, which may be two rows on a column.
      _ = routing_for_relays(layout, relays)
      fail unknown_name
    }

    relays.push(relay)
  }

  routing_for_relays(layout, relays)
}

// Returns what's connected, if the matrix says that these relays are closed. It's none if they have
// two rows on a column, or one is outside the layout.
pub fn routing_for_answer(layout: Layout, closed: [Relay]) -> Routing? {
  claim (result is not none) == layout.can_keep(closed)
  claim if result is some(routing) {
    every relay: Relay { routing.has(relay) == closed.has(relay) }
  }

  (rows, columns) = (layout.rows.size, layout.columns.size)
  if not closed.all(relay => 1 <= relay.row <= rows and 1 <= relay.column <= columns) {
    return none
  }

  routing_for_relays(layout, closed) catch _ { return none }
}

// Returns what's connected when all of these relays are closed, unless two rows are on a column.
// They may be outside the layout, which only gives the names for a refusal.
pub fn routing_for_relays(layout: Layout, relays: [Relay]) -> Routing fails Refusal {
  claim succeeds == has_one_row_per_column(relays)
  claim if succeeds {
    every relay: Relay { result.has(relay) == relays.has(relay) }
  }

  var routing = Routing()
  for relay in relays {
    if routing.source_of(relay.column) is some(row) and row != relay.row {
      fail Refusal.two_sources(layout.describe(Relay { ..relay, row }), layout.describe(relay))
    }

    routing.put(relay)
  }

  routing
}

// An answer may have a relay that's outside the layout.
fn Layout.describe(self, relay: Relay) -> Connection {
  Connection {
    row: name_of(@rows, relay.row) else "unnamed row {relay.row}",
    column: name_of(@columns, relay.column) else "unnamed column {relay.column}",
  }
}

fn name_of(names: [Text], number: Int) -> Text? {
  if 1 <= number <= names.size { names[number - 1] } else { none }
}

// What a request means, in terms of the lists of names that the script gave.

pub spec fn Layout.joins(self, relay: Relay, connection: Connection) -> Bool {
  @rows.get(relay.row - 1) == connection.row and @columns.get(relay.column - 1) == connection.column
}

pub spec fn Layout.asks_for(self, connections: [Connection], relay: Relay) -> Bool {
  any connection in connections { @joins(relay, connection) }
}

pub spec fn Layout.has_names_of(self, connection: Connection) -> Bool {
  @rows.has(connection.row) and @columns.has(connection.column)
}

pub spec fn Layout.has_all_names_of(self, connections: [Connection]) -> Bool {
  every connection in connections { @has_names_of(connection) }
}

pub spec fn has_one_row_per_column(relays: [Relay]) -> Bool {
  every a in relays {
    every b in relays { a.column != b.column or a.row == b.row }
  }
}

pub spec fn Layout.allows(self, connections: [Connection]) -> Bool {
  every a in connections {
    @has_names_of(a) and every b in connections { a.column != b.column or a.row == b.row }
  }
}

pub spec fn Layout.has_relay(self, relay: Relay) -> Bool {
  1 <= relay.row <= @rows.size and 1 <= relay.column <= @columns.size
}

pub spec fn Layout.can_keep(self, closed: [Relay]) -> Bool {
  every a: Relay {
    if closed.has(a) {
      @has_relay(a)
        and every b: Relay { not closed.has(b) or a.column != b.column or a.row == b.row }
    }
  }
}

pub spec fn covers(layout: Layout, routing: Routing) -> Bool {
  every relay: Relay {
    if routing.has(relay) { layout.has_relay(relay) }
  }
}
