const relay = Relay { row: 1, column: 2 }

fn line_for(closures: Count, unconfirmed: Count) -> Text {
  record_line(Record { relay, tally: Tally { closures, unconfirmed } })
}

fn tallies_in(contents: [u8]) -> Map<Relay, Tally> { replay(parse(contents)) }

fn saved() -> Text { snapshot(Map.of_pairs([(relay, Tally { closures: 5210 })])) }

// Labs keep these files for years, so the text is spelled out. The checksums are from zlib.
const sample = """
  relay wear 1: row column closures unconfirmed checksum
  1 2 5210 0 bee87ded
  journal
  1 2 5210 1 c9ef4d7b
  1 2 5211 0 bf2a17da

  """

test "the format stays as it is" {
  expect saved() + line_for(5210, 1) + line_for(5211, 0) == sample
  expect tallies_in(sample) == Map.of_pairs([(relay, Tally { closures: 5211 })])
}

test "what's written reads back" (tallies: Map<Relay, Tally>, appended: List<Record>) {
  var contents = snapshot(tallies), expected = copy tallies
  for record in appended {
    contents.add(record_line(record))
    expected[record.relay] = record.tally
  }

  expect tallies_in(contents) == expected
}

test "a record that's repeated counts once" {
  expect tallies_in(sample + line_for(5211, 0)) == tallies_in(sample)
}

test "a torn append is dropped, and the records before it stand" {
  before = saved() + line_for(5210, 1)
  line = line_for(5211, 0)
  cut = each(1..line.size - 1)
  zeros = List.filled(cut, u8(0))
  torn = each(
    copy line.bytes[..cut],
    concat([zeros, line.bytes[cut..]]),
    concat([line.bytes[..line.size - cut], zeros]),
    copy zeros,
  )

  expect tallies_in(concat([before, torn]))[relay] == Tally { closures: 5210, unconfirmed: 1 }
}

test "a torn append is dropped even if its garbage has a newline" {
  expect tallies_in(sample + "1 2 52k#\n~z0q%7@x!e&") == tallies_in(sample)
}

test "whatever an append leaves, the records before it stand" (garbage: [u8?; 20]) {
  // A none is a newline, so that there are plenty of those.
  torn = garbage.map(byte => byte else '\n')
  for size in 1..=torn.size {
    expect parse(concat([sample, torn[..size]])) == parse(sample)
  }
}

test "a record with billions of closures on a large matrix can be torn too" {
  most = Tally { closures: 9_999_999_999, unconfirmed: 999 }
  line = record_line(Record { relay: Relay { row: 999, column: 999 }, tally: most })
  expect tallies_in(concat([sample, List.filled(line.size, u8(0))])) == tallies_in(sample)
}

test "a wiped end that's longer than any record isn't taken for a torn append" {
  var contents = copy long_file(1, 300).bytes
  contents[contents.size - each(100, 512, 4096)..].fill(0)
  expect parse(contents) fails DamagedWearFile { .. }
}

test "a wiped end that held two closures isn't taken for a torn append" {
  lost = line_for(5211, 1) + line_for(5212, 0) + line_for(5212, 1) + line_for(5213, 0)
  expect parse(concat([sample, List.filled(lost.size, u8(0))])) fails DamagedWearFile { .. }
}

test "a wiped end is refused, or costs just the last record" (appended: List<(u8, u32, u8)>) {
  var contents = copy saved()
  for (row, closures, unconfirmed) in appended + [(1, 0, 1), (1, 1, 0)] {
    tally = Tally { closures, unconfirmed }
    contents.add(record_line(Record { relay: Relay { ..relay, row }, tally }))
  }

  records = parse(contents)
  for size in 1..=min(120, contents.size) {
    var wiped = copy contents.bytes
    wiped[contents.size - size..].fill(0)
    expect (parse(wiped) catch DamagedWearFile(_) { continue }) == records[..records.size - 1]
  }
}

test "a changed byte before the last record is refused" {
  var contents = copy sample.bytes
  contents[each(0..sample.size - line_for(5211, 0).size)] ^= 1
  expect parse(contents) fails DamagedWearFile { .. }
}

test "damage in the middle of the journal is refused, by line" {
  expect parse(sample.replace("5210 1", "5219 1")) fails DamagedWearFile { line_number: 4 }
}

test "a snapshot that's cut short is refused" {
  expect parse(saved().bytes[..each(0..saved().size - 1)]) fails DamagedWearFile { .. }
}

// Line 1 is the header, and the journal's mark follows the snapshot's records.
fn long_file(saved_count: Int, appended_count: Int) -> Text {
  record = Record { relay, tally: Tally { closures: 2_000_000 } }
  tallies =
    Map.of(List.filled_by(saved_count, i => i + 1), row => (Relay { ..relay, row }, record.tally))
  snapshot(tallies) + record_line(record).repeat(appended_count)
}

test "damage to any line of a long file but its last is refused, by line" {
  var contents = copy long_file(300, 300).bytes, line_number = 1
  expect parse(contents).size == 600

  for at in 0..contents.size - line_for(2_000_000, 0).size {
    if contents[at] != '\n' { continue }
    contents[at - 1] ^= 1
    expect parse(contents) fails DamagedWearFile { line_number: line_number }
    contents[at - 1] ^= 1
    line_number += 1
  }

  expect line_number == 602
}

test "damage is found at the end of a very long file too" {
  var contents = copy long_file(20_000, 20_000).bytes
  expect parse(contents).size == 40_000

  contents[contents.size - line_for(2_000_000, 0).size - 2] ^= 1
  expect parse(contents) fails DamagedWearFile { line_number: 40_001 }
}
