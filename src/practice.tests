import ./helpers {
  expect_change_after_copy, expect_full_talk, expect_sense, expect_words_are_enough,
}
import ./party { Party }

fn seats_ending_on(heard: Talk, kind: Kind) -> List<Seat> {
  var last = Map<Seat, Kind>()
  for remark in heard.remarks { last[remark.seat] = remark.request.kind() }
  last.filter_map((seat, said) => if said == kind { some(seat) } else { none })
}

test "half of the diners end on the kind, at each size, and which they are varies" {
  kind = each(Kind.all)
  (size, canceling, others) =
    each((2, 1, 1), (3, 1, 2), (4, 2, 2), (5, 2, 3), (6, 3, 3), (7, 3, 4), (8, 4, 4))
  var fewest: Int = size, chosen = Map<Seat, Int>()
  for seed in 0..24 {
    seats = seats_ending_on(invent(size, kind, u64(seed)), kind)
    fewest = min(fewest, seats.size)
    for seat in seats { chosen.increment(seat) }
  }

  expect fewest == if kind is :cancellation { canceling } else { others }
  for seat in 0..size { expect chosen.get(seat) is some(times) and times < 24 }
}

test "a practice table keeps the rules of an ordinary one, and its words are enough" {
  (size, kind) = (each(2..=8), each(Kind.all))
  var rng = random.new(size)
  for _ in 0..5 {
    guests = Party.invent(size, edit rng, drilling: kind)
    expect seats_ending_on(guests.talk, kind).size >= size / 2
    expect_full_talk(guests.talk, size)
    expect_sense(guests.talk)
    expect_change_after_copy(guests.talk)
    expect_words_are_enough(guests)
  }
}
