const relay = Relay { row: 1, column: 2 }

fn line_for(closures: Count, unconfirmed: Count) -> Text {
  record_line(Record { relay, tally: Tally { closures, unconfirmed } })
}

fn tallies_in(contents: [u8]) -> Map<Relay, Tally> { replay(parse(contents)) }

fn saved() -> Text { snapshot(Map.of_pairs([(relay, Tally { closures: 5210 })])) }

// Labs keep these files for years, so the text is spelled out. The checksums are from zlib.
const sample = """
  relay wear 1: row column closures unconfirmed checksum
  1 2 5210 0 bee87ded
  journal
  1 2 5210 1 c9ef4d7b
  1 2 5211 0 bf2a17da

  """

test "the format stays as it is" {
  expect saved() + line_for(5210, 1) + line_for(5211, 0) == sample
  expect tallies_in(sample) == Map.of_pairs([(relay, Tally { closures: 5211 })])
}

test "what's written reads back" (tallies: Map<Relay, Tally>, appended: List<Record>) {
  var contents = snapshot(tallies), expected = copy tallies
  for record in appended {
    contents.add(record_line(record))
    expected[record.relay] = record.tally
  }

  expect tallies_in(contents) == expected
}

test "a record that's repeated counts once" {
  expect tallies_in(sample + line_for(5211, 0)) == tallies_in(sample)
}

test "a torn append is dropped, and the records before it stand" {
  before = saved() + line_for(5210, 1)
  line = line_for(5211, 0)
  cut = each(1..line.size - 1)
  zeros = List.filled(cut, u8(0))
  torn = each(copy line.bytes[..cut], concat([zeros, line.bytes[cut..]]), copy zeros)
  expect tallies_in(concat([before, torn]))[relay] == Tally { closures: 5210, unconfirmed: 1 }
}

test "a changed byte before the last two records is refused" {
  var contents = copy sample.bytes
  contents[each(0..saved().size)] ^= 1
  expect parse(contents) fails DamagedWearFile { .. }
}

test "damage in the middle of the journal is refused, by line" {
  expect parse(sample.replace("5210 1", "5219 1")) fails DamagedWearFile { line_number: 4 }
}

test "a snapshot that's cut short is refused" {
  expect parse(saved().bytes[..each(0..saved().size - 1)]) fails DamagedWearFile { .. }
}
