import ./helpers { january }
import ./record { Heard }

fn whole(entries: [Entry]) -> Text { header + entries.map(entry => line(entry)).join("") }

const first_line = `{"date":"2027-01-07","seats":3,"next_size":2,"is_perfect":false,`
  + `"dietary_missed":1,"remarks":[{"kind":"copied_order","is_lost":true}]}`

test "a record in the first format still opens" {
  entry = Entry {
    date: january(7),
    seats: 3,
    next_size: 2,
    is_perfect: false,
    dietary_missed: 1,
    remarks: [Heard { kind: :copied_order, is_lost: true }],
  }

  expect parse("table-order record 1\n{first_line}\n")?.entries == [entry]
}

test "what's written reads back" (entries: List<Entry>) {
  expect parse(whole(entries)) == Contents { entries, end: whole(entries).size }
}

test "a line that's cut short or has lost bytes is left out" (
  earlier: [Entry; 2],
  last: Entry,
  at: u16,
) {
  before = whole(earlier)
  torn = line(last)
  kept = at % (torn.size - 1)
  expected = Contents { entries: copy earlier[..], end: before.size }
  expect parse(before + torn[..=kept]) == expected
  expect parse(before + "\0".repeat(kept + 1) + torn[kept + 1..]) == expected
}

test "anything else isn't a record" {
  expect parse(each("hello", "hello\n", "\n", "table", "table-order record 2\n", "\0")) is none
}

test "a damaged line isn't passed over, even if it's the last" {
  damaged = each(
    "hello",
    "",
    first_line.replace(`"next_size":2`, `"next_size":9`),
    first_line.replace(`"dietary_missed":1`, `"dietary_missed":-1`),
    first_line.replace("01-07", "02-30"),
    first_line.replace(`"seats"`, `"newer":1,"seats"`),
  )

  expect parse("{header}{damaged}\n{each("", "{first_line}\n")}") is none
}

expect parse("{header}\0\n{first_line}\n") is none
expect parse("") == Contents { entries: [], end: 0 }
