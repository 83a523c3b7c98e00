import ./helpers { january, orders, talk_of, ticket_of }

// The right ticket is "PH XE", "RA NP" and "UD".
fn marked(lines: [Str]) -> Entry {
  heard = talk_of(3, [
    (0, orders(:ramen, [:extra_egg])),
    (2, :same_as(0, none)),
    (1, :same_as(0, :add(:no_peanuts))),
    (2, :cancel),
    (0, :switch_to(:pho)),
    (1, :amend(:drop(:extra_egg))),
    (2, orders(:udon)),
  ])

  Entry.of(january(7), 3, heard.remarks, marking.mistakes(heard.orders, ticket_of(lines)))
}

fn lost(lines: [Str]) -> List<Int> {
  remarks = marked(lines).remarks
  List.filled_by(remarks.size, at => Int(at)).filter(at => remarks[at].is_lost)
}

test "every remark is kept by its kind, and a perfect ticket loses none" {
  entry = marked(["ph xe", "ra np", "ud"])
  expect entry.is_perfect and (entry.seats, entry.next_size, entry.dietary_missed) == (3, 4, 0)
  expect entry.remarks.all(heard => not heard.is_lost)
  expect entry.remarks.map(heard => heard.kind.plural).join(", ")
    == "plain orders, copies, copies, cancellations, switches, amendments, plain orders"
}

test "only the last remark of a replay is lost, and not the one in the mix-up warning" {
  expect lost(["ph xe", "ph np", "ud"]) == [2]
}

test "a remark is lost once, however many mistakes it explains" {
  expect lost(["ph xe", "ra np", "so xc ng"]) == [6]
  expect lost(["", "xe", ""]) == [0, 2, 4, 5, 6]
}

test "a missed dietary request is counted, and an unwanted one isn't" {
  entry = marked(["ph xe gf", "ra", "ud"])
  expect not entry.is_perfect and (entry.next_size, entry.dietary_missed) == (2, 1)
}
