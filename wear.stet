// What scripts can ask about the wear of their relays.

part of relays

pub data Wear {
  connection: Connection,
  relay: Relay,
  closures: Int,

  // Closures that may or may not have happened, because the write failed or the script died.
  unconfirmed: Int,
}

pub type Percent = Int where it >= 0

// Lists every relay's wear, row by row.
pub fn Switcher.wear(self) -> List<Wear> {
  claim every wear in result { @is_accurate(wear) }
  claim every relay: Relay {
    if @layout.has_relay(relay) { result.any(wear => wear.relay == relay) }
  }

  var all = List<Wear>()
  for row in 1..=@layout.rows.size {
    for column in 1..=@layout.columns.size {
      invariant every relay: Relay {
        if @layout.has_relay(relay)
            and (relay.row < row or relay.row == row and relay.column < column) {
          all.any(wear => wear.relay == relay)
        }
      }

      all.push(@wear_at(Relay { row, column }))
    }
  }

  all
}

// Returns the wear of the relay that makes a connection.
pub fn Switcher.wear_of(self, connection: Connection) -> Wear fails Refusal {
  claim succeeds == @layout.has_names_of(connection)
  claim if succeeds { result.connection == connection and @is_accurate(result) }

  @wear_at(@layout.relay(connection))
}

// Lists the relays that have used at least this much of their rated life, most worn first.
pub fn Switcher.near_rated_life(self, percent: Percent = 90) -> List<Wear> {
  claim every wear: Wear {
    result.has(wear)
      == (@wear().has(wear)
        and (wear.closures + wear.unconfirmed) * 100 >= @layout.rated_life * percent)
  }

  near = @wear().filter(wear => wear.worst_case() * 100 >= i128(@layout.rated_life) * percent)
  near.sorted_by(wear => -wear.worst_case())
}

// Starts a relay's counts again from zero, once a technician has put in a new one.
pub fn Switcher.record_replacement(edit self, connection: Connection) fails Refusal | io.Error
    uses files {
  claim if @layout.has_names_of(connection) { succeeds or WearFile.save failed _ }
  claim every relay: Relay {
    @wear_file.tally(relay)
      == if succeeds and @layout.joins(relay, connection) {
        journal.Tally {}
      } else {
        (old @wear_file).tally(relay)
      }
  }

  @wear_file.reset(edit @folder, @layout.relay(connection))
}

fn Switcher.wear_at(self, relay: Relay) -> Wear {
  tally = @wear_file.tally(relay)
  Wear {
    connection: @layout.connection(relay),
    relay,
    closures: tally.closures,
    unconfirmed: tally.unconfirmed,
  }
}

// It's safer to replace a relay early than late.
fn Wear.worst_case(self) -> i128 { i128(@closures) + @unconfirmed }

// Whether a report has its relay's own names and counts.
spec fn Switcher.is_accurate(self, wear: Wear) -> Bool {
  tally = @wear_file.tally(wear.relay)
  @layout.joins(wear.relay, wear.connection)
    and wear.closures == tally.closures
    and wear.unconfirmed == tally.unconfirmed
}
