import random
import ./helpers { ticket_of }

fn read_line(line: Str) -> Order { ticket_of([line])[0] }

fn spelled(lines: [Str]) -> List<Text> { ticket_of(lines).map(order => order.shorthand()) }

test "a line can be typed in any order, in either case, with spaces or commas" {
  line = each("RA NP XE", "xe np ra", "  np,Ra , XE ", "NP RA XE NP")
  expect read_line(line).shorthand() == "RA NP XE"
}

expect read_line("") == Order {}
expect read_line(" , ") == Order {}

// The trainee may remember the allergy and forget the dish.
expect read_line("np").shorthand() == "NP"

expect read_line("RA ZZ") fails :unknown_code("ZZ")
expect read_line("RANP") fails :unknown_code("RANP")
expect read_line("RA é") fails :unknown_code("é")
expect read_line("RA NP UD") fails :two_dishes
expect read_line("RA RA") fails :two_dishes

test "any order reads back from its codes, however they're shuffled" (order: Order, seed: u32) {
  var codes = order.items().map(item => item.code()), rng = random.new(seed)
  rng.shuffle(edit codes)
  expect read_line(codes.join(" ")) == order
}

expect finished_part("RA N") == "RA "
expect finished_part("RA NP") == "RA NP"
expect finished_part("R ") == "R "
expect finished_part("") == ""

test "a line that's being typed is only ever cut short" (line: Text) {
  expect line.starts_with(finished_part(line))
}

expect spelled(["ra np", "=1"]) == ["RA NP", "RA NP"]
expect spelled(["ra np", "ph =1", "=2,XE,np"]) == ["RA NP", "PH NP", "PH NP XE"]
expect spelled(["=2 xe", "=3 ud", "np"]) == ["UD NP XE", "UD NP", "NP"]
expect spelled(["", "=1", "=1 ph xe"]) == ["", "", "PH XE"]
expect spelled(["=2", "=3", "=4", "=5", "=6", "=7", "=8", "so vg"]).all(line => line == "SO VG")

test "a ditto needs the number of a seat at this table, and nothing else" {
  word = each("=", "=0", "=3", "=11", "=+1", "=-1", "==1", "=1ph", "=é", "=99999999999999999999")
  expect spelled(["ra", word]) fails :unknown_seat(_, 2)
}

expect spelled(["ra", "ph", "=1 =2"]) fails :two_dittos
expect spelled(["ra", "=1 =1"]) fails :two_dittos
expect spelled(["ra", "=1 ph ud"]) fails :two_dishes
expect spelled(["ra", "=2 ph"]) fails :circle(1)
expect spelled(["=2", "=3", "=4", "=5", "=6", "=7", "=8", "=1 so"]) fails :circle(1)

test "a ditto that only leads to a slip isn't blamed for it" {
  draft = Draft { lines: ["=2", "=3", each("zz", "=3", "=4"), "=3"] }
  expect draft.first_slip() == 2 and read_seat(draft.lines, 0) is none
  expect draft.orders() fails _
}

test "a circle that's mended on another line no longer stops the ticket" {
  var draft = Draft { lines: ["=2", "=1"] }
  draft.refuse()
  expect draft.refused_seat() == 0
  draft.lines[1] = "ra"
  expect draft.refused_seat() is none
}
