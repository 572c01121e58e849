// A matrix of a real size, with far more connections at once than the other tests have.

import random
import relays { Connection, Device, Relay, Switcher }
import system { FakeDisk }
import ./bench { at, layout, matrix, path, start }

with Device = matrix(link: 0s)
with Fs, Disk, FileInfo, FileControl = FakeDisk.new()

const row_count = 24
const column_count = 300

fn start_large() -> Switcher { start(layout(0s, row_count, column_count)) }

fn connection_of(relay: Relay) -> Connection { path(relay.row, relay.column) }

// Each column keeps its relay, gets another or is left open. They're listed in any order.
fn next_set(edit rng: random.Rng, closed: Set<Relay>) -> List<Relay> {
  var next = closed.keys().filter(_ => rng.below(2) == 0)
  for column in 1..=column_count {
    if not next.any(relay => relay.column == column) and rng.below(4) > 0 {
      next.push(at(1 + rng.below(row_count), column))
    }
  }

  rng.shuffle(edit next)
  next
}

test "each way to switch moves hundreds of relays, and just those that differ" {
  var switcher = start_large(), rng = random.new(each(1, 2))
  switcher.switch_to([])

  for round in 0..9 {
    before = Device.closed
    next = Set.of(next_set(edit rng, before))
    wanted = next.keys().map(relay => connection_of(relay))
    Device.commands = []
    match round % 3 {
      0 => switcher.switch_to(wanted)
      1 => switcher.commit(switcher.begin(wanted))
      else => switcher.roll_back(switcher.begin(wanted))
    }

    after = if round % 3 == 2 { before } else { next }
    expect Device.closed == after and not Device.has_joined_sources
    expect Device.commands.size
      == before.difference(next).size + after.difference(before.intersection(next)).size
    expect switcher.connections()
      == after.keys().sorted_by(relay => relay.column).map(relay => connection_of(relay))
  }

  _ = take switcher
  Disk.restart(0)
  wear = start_large().wear()
  expect wear.size == row_count * column_count
  expect wear.all(one => one.closures == Device.closures(one.relay) and one.unconfirmed == 0)
}

test "a fault at the end of a long request refuses all of it" {
  var switcher = start_large()
  wanted = List.filled_by(column_count, index => path(1, index + 1))
  expect switcher.switch_to(wanted + [path(2, 1)]) fails :two_sources(_, _)
  expect switcher.switch_to(wanted + [path(1, 999)]) fails :unknown_column("c999")
  expect Device.commands.is_empty()
}
