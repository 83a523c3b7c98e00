import ./helpers { ticket_of }
import ./marking

fn size_after(size: TableSize, typed: [Str]) -> Int {
  next_size(size, marking.mistakes(ticket_of(["RA NP", "UD XE"]), ticket_of(typed)))
}

test "a perfect ticket adds a seat, up to eight" {
  expect size_after(2, ["RA NP", "UD XE"]) == 3
  expect size_after(8, ["RA NP", "UD XE"]) == 8
}

test "mistakes on one seat keep the size" { expect size_after(4, ["RA NP", "SO XC NG"]) == 4 }

test "mistakes on two seats take a seat away, down to two" {
  expect size_after(4, ["SO NP", "UD"]) == 3
  expect size_after(2, ["SO NP", "UD"]) == 2
}

test "so does one missed dietary request" { expect size_after(4, ["RA", "UD XE"]) == 3 }
