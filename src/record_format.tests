import ./difficulty { most_seats }
import ./helpers { january, record_text }
import ./menu { Change }
import ./record { Heard }
import ./talk { Kind }

const most_remarks = most_seats + most_seats / 2 + 1
const most_missed = u8(most_seats * Change.all.count(change => change.is_dietary))

const first_line = `{"date":"2027-01-07","seats":3,"next_size":2,"is_perfect":false,`
  + `"dietary_missed":1,"remarks":[{"kind":"copied_order","is_lost":true}]}`

test "a record in the first format still opens" {
  entry = Entry {
    date: january(7),
    seats: 3,
    next_size: 2,
    is_perfect: false,
    dietary_missed: 1,
    remarks: [Heard { kind: :copied_order, is_lost: true }],
  }

  expect parse("table-order record 1\n{first_line}\n")?.entries == [entry]
}

test "what's written reads back" (entries: List<Entry>) {
  expect encode(entries) == record_text(entries)
  expect parse(record_text(entries)) == Contents { entries, end: record_text(entries).size }
}

test "a line that's cut short or has lost bytes is left out" (
  earlier: [Entry; 2],
  last: Entry,
  at: u16,
) {
  before = record_text(earlier)
  torn = line(Entry {
    ..last,
    dietary_missed: min(last.dietary_missed, most_missed),
    remarks: last.remarks.first_items(most_remarks),
  })

  kept = at % (torn.size - 1)
  for end in [copy torn[..kept], "\0".repeat(kept + 1) + torn[kept + 1..]] {
    expect parse(before + end)
      == Contents { entries: copy earlier[..], end: before.size, left_out: end.bytes }
  }
}

test "a whole last entry counts without its newline" (earlier: List<Entry>, last: Entry) {
  entries = earlier + [last]
  text = copy record_text(entries).trim_end()
  for end in ["", "\0", "\0\0]}\n"] {
    expect parse(text + end) == Contents { entries, end: text.size, left_out: end.bytes }
  }
}

test "an unfinished end can be as long as the longest line, and no longer" {
  widest = Kind.all.map(kind => Entry {
    date: january(7),
    seats: most_seats,
    next_size: most_seats,
    is_perfect: false,
    dietary_missed: most_missed,
    remarks: List.filled(most_remarks, Heard { kind, is_lost: false }),
  })

  expect widest.map(entry => line(entry).size).max() == longest_line
  last_byte = each("\0", "\n")
  expect parse(header + "\0".repeat(616) + last_byte)?.left_out.size == 617
  expect parse(header + "\0".repeat(617) + last_byte) is none
}

test "anything else isn't a record" {
  expect parse(each("hello", "hello\n", "\n", "table", "table-order record 2\n", "\0")) is none
}

test "a damaged line isn't passed over, even if it's the last" {
  damaged = each(
    "hello",
    "",
    first_line.replace(`"next_size":2`, `"next_size":9`),
    first_line.replace(`"dietary_missed":1`, `"dietary_missed":-1`),
    first_line.replace("01-07", "02-30"),
    first_line.replace(`"seats"`, `"newer":1,"seats"`),
  )

  expect parse("{header}{damaged}\n{each("", "{first_line}\n")}") is none
}

expect parse("{header}\0\n{first_line}\n") is none
expect parse("") == Contents { entries: [], end: 0 }
expect parse("{header}{first_line}\0\n{first_line}") is none
expect parse(header.trim_end()) is none

test is_cut_in_header {
  ""                       => true
  "table-order record 1"   => true
  "table-order record 1\n" => false
  "hello"                  => false
}
