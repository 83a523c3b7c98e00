import random

test "a line can be typed in any order, in either case, with spaces or commas" {
  line = each("RA NP XE", "xe np ra", "  np,Ra , XE ", "NP RA XE NP")
  expect read_line(line).shorthand() == "RA NP XE"
}

expect read_line("") == Order {}
expect read_line(" , ") == Order {}

// The trainee may remember the allergy and forget the dish.
expect read_line("np").shorthand() == "NP"

expect read_line("RA ZZ") fails :unknown_code("ZZ")
expect read_line("RANP") fails :unknown_code("RANP")
expect read_line("RA é") fails :unknown_code("é")
expect read_line("RA NP UD") fails :two_dishes
expect read_line("RA RA") fails :two_dishes

test "any order reads back from its codes, however they're shuffled" (order: Order, seed: u32) {
  var codes = order.items().map(item => item.code()), rng = random.new(seed)
  rng.shuffle(edit codes)
  expect read_line(codes.join(" ")) == order
}

expect finished_part("RA N") == "RA "
expect finished_part("RA NP") == "RA NP"
expect finished_part("R ") == "R "
expect finished_part("") == ""

test "a line that's being typed is only ever cut short" (line: Text) {
  expect line.starts_with(finished_part(line))
}
