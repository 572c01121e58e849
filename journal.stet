// The format of the wear file.
//
// A record gives a relay's totals and not an increment, and its latest record wins. So replaying
// never adds anything up, and can't count a closure twice.
//
//     relay wear 1: row column closures unconfirmed checksum
//     1 2 5210 0 bee87ded   The snapshot, which is saved whole, has a record for each relay.
//     journal
//     1 2 5210 1 c9ef4d7b   Later records are appended and synced one at a time.
//     1 2 5211 0 bf2a17da

part proofs/round_trip

import crc
import ./routing { Relay }

const header = "relay wear 1: row column closures unconfirmed checksum"
const journal_mark = "journal"

// The two shortest records take 34 bytes with their newlines. This still leaves room for one whose
// numbers have 19 digits in all, as with a billion closures at row 999 and column 999.
const max_torn_size = 33

pub type Count = Int where it >= 0

// `closures` certainly happened. Each of `unconfirmed` may or may not have.
pub data Tally { closures: Count = 0, unconfirmed: Count = 0 }

pub data Record { relay: Relay, tally: Tally }

// Nothing is guessed from a damaged file, since a count that's too low hides a worn relay.
pub data DamagedWearFile { line_number: Int }

DamagedWearFile is Shown {
  fn text(self) -> Text { "the wear file is damaged at line {@line_number}" }
}

pub fn record_line(record: Record) -> Text {
  claim is_line_for(result.bytes, record)

  Record { relay, tally } = record
  fields = "{relay.row} {relay.column} {tally.closures} {tally.unconfirmed}"
  proof fields_read_back(record, fields.bytes)
  proof checked_line_splits(fields.bytes, checksum(fields).bytes)
  "{fields} {checksum(fields)}\n"
}

// Returns a whole file, whose journal is empty.
pub fn snapshot(tallies: Map<Relay, Tally>) -> Text {
  claim spells(result.bytes, tallies)

  lines = tallies.map((relay, tally) => record_line(Record { relay, tally }))
  spec records = tallies.map((relay, tally) => Record { relay, tally })
  proof a_snapshot_reads_back(lines, records)
  proof latest_of_distinct(records, tallies)
  "{header}\n{lines.join("")}{journal_mark}\n"
}

pub fn parse(contents: [u8]) -> List<Record> fails DamagedWearFile {
  // No line is passed over without a word, except for the last append if it's torn.
  claim succeeds == is_readable(lines_of(contents))
  claim if succeeds { result == records_in(lines_of(contents)[1..]) }

  lines = (contents.strip_suffix("\n") else contents).split('\n').list()
  if lines.first() != header.bytes { fail DamagedWearFile { line_number: 1 } }

  var records = List<Record>(), is_in_journal = false
  for index in 1..lines.size {
    invariant records == records_in(lines[1..index])
    invariant is_in_journal == any i in 1..index { lines[i] == journal_mark.bytes }
    invariant every i in 1..index { is_whole(lines[i]) or is_in_torn_end(lines, i) }

    if parse_record(lines[index]) is some(record) {
      records.push(record)
    } else if lines[index] == journal_mark.bytes {
      is_in_journal = true
    } else if not (is_in_journal and fits_one_append(lines[index..])) {
      fail DamagedWearFile { line_number: index + 1 }
    }
  }

  if not is_in_journal { fail DamagedWearFile { line_number: lines.size + 1 } }
  records
}

// A crash can only tear the append that it interrupts, but may leave any bytes there, even
// newlines. An end that's longer, or has a record in it, is damage to counts that were saved.
fn fits_one_append(lines: [[u8]]) -> Bool {
  claim result == may_be_torn(lines)

  lines.sum(line => i128(line.size) + 1) <= max_torn_size and lines.all(line => has_no_record(line))
}

// A record with one bad byte in its newline's place doesn't count, since a torn append leaves that.
fn has_no_record(line: [u8]) -> Bool {
  claim result == is_scrap(line)

  parse_record(line) is none and every end in 0..line.size - 1 { parse_record(line[..end]) is none }
}

fn parse_record(line: [u8]) -> Record? {
  claim result == record_in(line)

  (fields, given_checksum) = line.cut_last(' ')
  if try given_checksum != checksum(fields).bytes { return none }

  [row, column, closures, unconfirmed] = fields.split(' ').list() else return none
  Record {
    relay: Relay { row: try row.to_int(), column: try column.to_int() },
    tally: Tally {
      closures: try Count.of(try closures.to_int()),
      unconfirmed: try Count.of(try unconfirmed.to_int()),
    },
  }
}

fn checksum(fields: [u8]) -> Text { crc.crc32(0, fields).hex(8) }

pub fn replay(records: [Record]) -> Map<Relay, Tally> {
  claim every relay: Relay { result.get(relay) == latest(records, relay) }

  var tallies = Map<Relay, Tally>()
  for record in records { tallies[record.relay] = record.tally }

  tallies
}

spec fn latest(records: [Record], relay: Relay) -> Tally? {
  record = try records.last()
  if record.relay == relay { record.tally } else { latest(records[..records.size - 1], relay) }
}

// Going over the records again, from any point, changes no count.
pub proof fn replaying_again_changes_nothing(records: [Record], from: Size, relay: Relay) {
  require from <= records.size

  claim latest(records + records[from..], relay) == latest(records, relay)
}

// What `parse` passes over can't have been two records, whatever damage has done to their newlines.
pub proof fn two_records_are_never_torn(end: [[u8]], first: [u8], second: [u8]) {
  require record_in(first) is not none, record_in(second) is not none
  require end.sum(line => line.size + 1) >= first.size + 1 + second.size + 1

  claim not may_be_torn(end)

  a_record_is_not_short(first)
  a_record_is_not_short(second)
}

// What's written reads back: `snapshot` spells its tallies, and an appended record keeps that true.
pub proof fn it_reads_back(contents: [u8], tallies: Map<Relay, Tally>) {
  require spells(contents, tallies)

  claim replay(parse(contents)) == tallies
}

// A file with nothing torn, whose latest records are these tallies.
pub spec fn spells(contents: [u8], tallies: Map<Relay, Tally>) -> Bool {
  is_intact(contents) and every relay: Relay {
    latest(records_in(lines_of(contents)[1..]), relay) == tallies.get(relay)
  }
}

pub spec fn is_updated(
  before: Map<Relay, Tally>,
  record: Record,
  after: Map<Relay, Tally>,
) -> Bool {
  every relay: Relay {
    after.get(relay) == if relay == record.relay { some(record.tally) } else { before.get(relay) }
  }
}

spec fn is_intact(contents: [u8]) -> Bool {
  lines = lines_of(contents)
  contents.last() == '\n' and is_readable(lines) and every i in 1..lines.size { is_whole(lines[i]) }
}

pub spec fn is_line_for(line: [u8], record: Record) -> Bool {
  line.last() == '\n'
    and not line[..line.size - 1].has('\n')
    and record_in(line[..line.size - 1]) == record
}

spec fn lines_of(contents: [u8]) -> [[u8]] {
  (if contents.last() == '\n' { contents[..contents.size - 1] } else { contents }).parts('\n')
}

spec fn is_readable(lines: [[u8]]) -> Bool {
  lines.first() == header.bytes
    and (any i in 1..lines.size { lines[i] == journal_mark.bytes })
    and every i in 1..lines.size { is_whole(lines[i]) or is_in_torn_end(lines, i) }
}

spec fn is_whole(line: [u8]) -> Bool { line == journal_mark.bytes or record_in(line) is not none }

spec fn records_in(lines: [[u8]]) -> [Record] {
  line = lines.last() else return []
  records_in(lines[..lines.size - 1]) + if record_in(line) is some(record) { [record] } else { [] }
}

spec fn is_in_torn_end(lines: [[u8]], at: Int) -> Bool {
  0 <= at < lines.size
    and (any i in 1..at { lines[i] == journal_mark.bytes })
    and may_be_torn(lines[at..])
}

spec fn may_be_torn(lines: [[u8]]) -> Bool {
  lines.sum(line => line.size + 1) <= max_torn_size and every line in lines { is_scrap(line) }
}

spec fn is_scrap(line: [u8]) -> Bool {
  record_in(line) is none and every end in 0..line.size - 1 { record_in(line[..end]) is none }
}

// A record is four numbers, and then their checksum.
spec fn record_in(line: [u8]) -> Record? {
  opaque
  if line.size > Size.max_items() { return none }

  (fields, sum) = line.cut_last(' ')
  [row, column, closures, unconfirmed] = fields.parts(' ') else return none
  if sum != checksum(fields).bytes { return none }

  relay = Relay { row: try row.to_int(), column: try column.to_int() }
  (sure, unsure) = (try closures.to_int(), try unconfirmed.to_int())
  if sure < 0 or unsure < 0 { return none }
  Record { relay, tally: Tally { closures: sure, unconfirmed: unsure } }
}
