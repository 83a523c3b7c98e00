import ./difficulty { TableSize }
import ./helpers { january }

// Each share is a kind, how many of it were lost, and how many were heard.
fn entry_with(shares: [(Kind, Int, Int)], day: Int = 7, seats: TableSize = 3) -> Entry {
  remarks = shares.flat_map(((kind, lost, heard)) => {
    List.filled_by(heard, at => Heard { kind, is_lost: at < lost })
  })

  is_perfect = remarks.all(heard => not heard.is_lost)
  Entry { date: january(day), seats, next_size: seats, is_perfect, dietary_missed: 0, remarks }
}

test "a weak spot needs three heard and one lost" {
  expect weak_spot([]) is none
  expect weak_spot([entry_with([(:switch, 2, 2), (:amendment, 0, 9)])]) is none
  expect weak_spot([entry_with([(:switch, 1, 2)]), entry_with([(:switch, 0, 1)])]) == :switch
}

test "a tie goes to the kind that's listed earlier" {
  expect weak_spot([
    entry_with([(:plain_order, 2, 6), (:cancellation, 2, 2), (:copied_order, 1, 3)]),
  ]) == :copied_order

  listed: List<Kind> = [:copied_order, :amendment, :switch, :cancellation, :plain_order]
  first = each(0..5)
  expect weak_spot([entry_with(listed[first..].map(kind => (kind, 1, 3)))]) == listed[first]
}

test "shares are compared exactly, and not by their counts or to the nearest percent" {
  expect weak_spot([entry_with([(:copied_order, 33, 100), (:switch, 1, 3)])]) == :switch
}

test "a lost remark counts for twenty tickets, and the totals count for good" {
  var entries: List<Entry> = [entry_with([(:copied_order, 1, 1)])]
  for _ in 0..19 { entries.push(entry_with([(:copied_order, 0, 1)])) }
  expect lines(entries).has("Weak spot: copies") and lines(entries).has("  copies 1 of 20")

  entries.push(entry_with([(:copied_order, 0, 1)]))
  expect lines(entries).has("Weak spot: none") and lines(entries).has("  copies 0 of 20")
  expect lines(entries).has("Perfect tickets: 20 of 21")
}

test "each date has one line, newest first, even if the clock was put back" {
  poor = Entry { ..entry_with([(:switch, 1, 3)], seats: 8), dietary_missed: 2 }
  entries = [
    entry_with([], day: 7, seats: 5),
    Entry { ..poor, date: january(10) },
    entry_with([(:plain_order, 0, 4)], day: 9, seats: 2),
    poor,
    entry_with([], day: 7, seats: 4),
  ]

  expect lines(entries).join("\n") == """
    Dietary requests missed: 4
    Perfect tickets: 3 of 5
    Remarks lost lately:
      copies 0 of 0
      amendments 0 of 0
      switches 2 of 6
      cancellations 0 of 0
      plain orders 0 of 4
    Weak spot: switches
    2027-01-10: dietary missed 2, perfect 0 of 1, largest perfect table none
    2027-01-09: dietary missed 0, perfect 1 of 1, largest perfect table 2
    2027-01-07: dietary missed 2, perfect 2 of 3, largest perfect table 5
    """
}

expect lines([]) == ["No tickets yet."]
