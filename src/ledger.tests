// Which files are my record. What's then done about them is in record_file.tests.
import ./helpers { entry, record_text }

fn days(numbers: [Int]) -> List<Entry> { numbers.map(day => entry(day)) }

// The drill opened a record of the first `saved` days, and has `sent` tickets in all.
fn identity(found: Str, saved: Size, sent: Size) -> Identity {
  entries = List.filled_by(sent, at => entry(at + 1))
  opened = record_text(entries[..saved])
  var known = Ledger.new()
  rest = record_format.parse(opened) else panic("it isn't a record")
  known.adopt(opened.bytes, Reading { rest })
  known.identify(found, entries)
}

const two_days = record_text(days([1, 2]))

test "my record is mine wherever it's cut" {
  cut = two_days[..each(0..=two_days.size)]
  found = identity(cut, 2, each(2, 3))
  if cut.size < record_format.header.size {
    expect found is :mine_without_header
  } else {
    whole = record_format.parse(cut) else panic("it isn't a record")
    :mine(reading) = found else panic("it isn't mine")
    expect reading.count() == whole.entries.size
    expect reading.rest == Contents { ..whole, entries: whole.entries[reading.skipped..] }
  }
}

test "an unfinished end after all of my tickets is mine, unless I have none" {
  rest = Contents { entries: [], end: two_days.size, left_out: "hello".bytes }
  expect identity(two_days + "hello", 2, 3) == :mine(Reading { skipped: 2, rest })
  expect identity(record_format.header + "hello", 0, 1) is :something_else
}

test "a file that goes on after my tickets is something else if it lacks one that I've sent" {
  longer = each(
    two_days + "hello\n",
    record_text(days([1, 2, 3])),
    record_text(days([1, 2, 3])).replace(",", ", "),
  )

  expect identity(longer, 2, 2) is :mine_and_more and identity(longer, 2, 3) is :something_else
}

test "another ticket in the place of mine is something else, even if it's torn" {
  other = record_text(days([1, 9]))
  expect identity(other[..other.size - each(0, 1, 100)], 2, 2) is :something_else
  expect identity(two_days.trim_end() + "x", 2, 2) is :something_else
}
