import ./helpers { ticket_of }

fn report(wanted: [Str], typed: [Str]) -> List<(Seat, Fault)> {
  mistakes(ticket_of(wanted), ticket_of(typed)).map(mistake => (mistake.seat, mistake.fault))
}

expect report(["RA NP XE", ""], ["XE RA NP", ""]) == []

test "a wrong dish doesn't cost the changes, nor a wrong change the dish" {
  expect report(["RA NP XE"], ["UD NP XE"]) == [(0, :wrong_dish)]
  expect report(["RA XE"], ["RA XC"]) == [(0, :unwanted(:extra_chili)), (0, :missed(:extra_egg))]
  expect score(ticket_of(["RA NP XE", "PH XC"]), ticket_of(["UD NP XE", "PH NG"]))
    == Score { dishes: Tally { right: 1, total: 2 }, changes: Tally { right: 2, total: 4 } }
}

test "missed dietary requests come first, wherever they sit" {
  expect report(["RA XE", "UD GF", "PH NP VG"], ["SO NS", "UD", ""]) == [
    (1, :missed(:gluten_free)),
    (2, :missed(:no_peanuts)),
    (2, :missed(:vegetarian)),
    (0, :wrong_dish),
    (0, :unwanted(:no_shellfish)),
    (0, :missed(:extra_egg)),
    (2, :wrong_dish),
  ]
}

test "a dietary request on the wrong seat is missed" {
  expect report(["RA", "RA NP"], ["RA NP", "RA"])
    == [(1, :missed(:no_peanuts)), (0, :unwanted(:no_peanuts))]
}

expect report([""], ["RA"]) == [(0, :wrong_dish)]

test "each point that's lost is reported once" (seats: List<(Order, Order)>) {
  wanted = seats.map(seat => seat.0)
  typed = seats.map(seat => seat.1)
  found = mistakes(wanted, typed)
  Score { dishes, changes } = score(wanted, typed)
  expect found.count(mistake => mistake.fault is :wrong_dish) == dishes.total - dishes.right
  expect found.count(mistake => mistake.fault is not :wrong_dish) == changes.total - changes.right
}
