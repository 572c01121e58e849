// The proof that what's written to a wear file reads back, for any relays and any counts.

part of journal

proof fn fields_read_back(record: Record, fields: [u8]) {
  spec row = signed_decimal(record.relay.row)
  spec column = signed_decimal(record.relay.column)
  spec closures = signed_decimal(record.tally.closures)
  spec unconfirmed = signed_decimal(record.tally.unconfirmed)

  require fields == row + [' '] + column + [' '] + closures + [' '] + unconfirmed

  claim fields.parts(' ') == [row, column, closures, unconfirmed], not fields.has('\n')
}

proof fn checked_line_splits(fields: [u8], sum: [u8]) {
  require not sum.has(' ')

  spec line = fields + [' '] + sum

  claim if line.size <= 1 << 48 {
    line.cut_last(' ').0 == fields and line.cut_last(' ').1 == sum
  }
}

// Adding a line that has no newline but its last adds just that line.
proof fn adds_a_line(contents: [u8], line: [u8]) {
  require contents.last() == '\n', line.last() == '\n', not line[..line.size - 1].has('\n')

  claim lines_of(contents + line) == lines_of(contents) + [line[..line.size - 1]]

  parts_join(contents[..contents.size - 1], '\n', line[..line.size - 1])
}

pub proof fn an_append_reads_back(
  contents: [u8],
  before: Map<Relay, Tally>,
  line: [u8],
  record: Record,
  after: Map<Relay, Tally>,
) {
  require spells(contents, before), is_line_for(line, record), is_updated(before, record, after)

  claim spells(contents + line, after)

  adds_a_line(contents, line)
}

spec fn is_snapshot_start(contents: [u8], records: [Record]) -> Bool {
  lines = lines_of(contents)
  contents.last() == '\n'
    and lines.first() == header.bytes
    and (every i in 1..lines.size { is_whole(lines[i]) })
    and records_in(lines[1..]) == records
}

proof fn records_follow_the_header(lines: [Text], records: [Record]) {
  require lines.size == records.size, every i, line in lines { is_line_for(line.bytes, records[i]) }

  claim is_snapshot_start(header.bytes + ['\n'] + lines.join(""), records)

  if lines.last() is some(line) {
    spec earlier = header.bytes + ['\n'] + lines[..lines.size - 1].join("")
    records_follow_the_header(lines[..lines.size - 1], records[..records.size - 1])
    adds_a_line(earlier, line.bytes)
  }
}

proof fn a_snapshot_reads_back(lines: [Text], records: [Record]) {
  require lines.size == records.size, every i, line in lines { is_line_for(line.bytes, records[i]) }

  spec start = header.bytes + ['\n'] + lines.join("")
  spec contents = start + (journal_mark.bytes + ['\n'])

  claim is_intact(contents), records_in(lines_of(contents)[1..]) == records

  records_follow_the_header(lines, records)
  adds_a_line(start, journal_mark.bytes + ['\n'])
}

proof fn latest_of_distinct(records: [Record], tallies: Map<Relay, Tally>) {
  require every record in records { tallies.get(record.relay) == record.tally }

  claim every relay: Relay {
    latest(records, relay)
      == if records.any(record => record.relay == relay) { tallies.get(relay) } else { none }
  }

  if records.size > 0 { latest_of_distinct(records[..records.size - 1], tallies) }
}

// Four numbers, their spaces and a checksum.
proof fn a_record_is_not_short(line: [u8]) {
  require record_in(line) is not none

  claim line.size >= 16
}
