import random
import ./helpers { ticket_of }

fn read_line(line: Str) -> Order { ticket_of([line])[0] }

fn spelled(lines: [Str]) -> List<Text> { ticket_of(lines).map(order => order.shorthand()) }

test "a line can be typed in any order, in either case, with spaces or commas" {
  line = each("RA NP XE", "xe np ra", "  np,Ra , XE ", "NP RA XE NP")
  expect read_line(line).shorthand() == "RA NP XE"
}

expect read_line("") == Order {}
expect read_line(" , ") == Order {}

// The trainee may remember the allergy and forget the dish.
expect read_line("np").shorthand() == "NP"

expect read_line("RA ZZ") fails :unknown_code("ZZ")
expect read_line("RANP") fails :unknown_code("RANP")
expect read_line("RA é") fails :unknown_code("é")
expect read_line("RA NP UD") fails :two_dishes
expect read_line("RA RA") fails :two_dishes

test "any order reads back from its codes, however they're shuffled" (order: Order, seed: u32) {
  var codes = order.items().map(item => item.code()), rng = random.new(seed)
  rng.shuffle(edit codes)
  expect read_line(codes.join(" ")) == order
}

expect spelled(["ra np", "=1"]) == ["RA NP", "RA NP"]
expect spelled(["ra np", "ph =1", "=2,XE,np"]) == ["RA NP", "PH NP", "PH NP XE"]
expect spelled(["=2 xe", "=3 ud", "np"]) == ["UD NP XE", "UD NP", "NP"]
expect spelled(["", "=1", "=1 ph xe"]) == ["", "", "PH XE"]
expect spelled(["=2", "=3", "=4", "=5", "=6", "=7", "=8", "so vg"]).all(line => line == "SO VG")

test "a ditto needs the number of a seat at this table, and nothing else" {
  word = each("=", "=0", "=3", "=11", "=+1", "=-1", "==1", "=1ph", "=é", "=99999999999999999999")
  expect spelled(["ra", word]) fails :unknown_seat(_, 2)
}

expect spelled(["ra", "ph", "=1 =2"]) fails :two_dittos
expect spelled(["ra", "=1 =1"]) fails :two_dittos
expect spelled(["ra", "=1 ph ud"]) fails :two_dishes
expect spelled(["ra", "=2 ph"]) fails :circle(1)
expect spelled(["=2", "=3", "=4", "=5", "=6", "=7", "=8", "=1 so"]) fails :circle(1)

test "a ditto that only leads to a slip isn't blamed for it" {
  lines: List<Text> = ["=2", "=3", each("zz", "=3", "=4"), "=3"]
  expect first_slip(lines) == 2 and read_seat(lines, 0) is none
  expect orders(lines) fails _
}

expect spelled(["ra np xe", "=1 -xe", "-NP =2 -gf"]) == ["RA NP XE", "RA NP", "RA"]
expect spelled(["ra xe", "=1 -xe -xe", "=2 xe"]) == ["RA XE", "RA", "RA XE"]
expect spelled(["ra xe -xe"]) fails :no_ditto

test "only a change can be taken off" {
  word = each("-", "-x", "-ra", "-zz", "-1", "--xe", "-=1", "-xe-np", "-é")
  expect spelled(["ra xe", "=1 {word}"]) fails :unknown_change(_)
}

test "a change that's both typed and taken off stays, in either order" {
  expect spelled([each("ra", "ra np"), each("=1 np -np", "=1 -np np")])[1] == "RA NP"
}

data Written { ditto: Size?, dish: Dish?, added: List<Change>, removed: List<Change> }

fn Written.codes(self) -> List<Text> {
  var codes = @added.map(change => Item.change(change).code())
  if @dish is some(dish) { codes.push(dish.code) }
  if @ditto is some(seat) {
    codes += ["={seat + 1}"] + @removed.map(change => "-{change.code}")
  }

  codes
}

// A plain model, which rewrites each ditto of a plain line as a plain line until no more can be.
fn rewritten(take pad: List<Written>) -> List<Written> {
  for _ in 0..pad.size {
    for seat in 0..pad.size {
      line = copy pad[seat]
      source = copy pad[line.ditto else continue]
      if source.ditto is not none { continue }
      added = source.added.filter(change => not line.removed.has(change)) + line.added
      pad[seat] = Written { ditto: none, dish: line.dish else source.dish, added, removed: [] }
    }
  }

  pad
}

fn expect_as_rewritten(pad: [Written], seed: u32) {
  var rng = random.new(seed), lines = List.filled(pad.size, Text())
  for seat, line in pad {
    var codes = line.codes()
    rng.shuffle(edit codes)
    lines[seat] = codes.join(" ")
  }

  plain = rewritten(pad)
  if plain.any(line => line.ditto is not none) {
    expect orders(lines) fails :circle(_)
  } else {
    expect orders(lines) == orders(plain.map(line => line.codes().join(" ")))
  }
}

test "a ticket with dittos gives the orders of one that's spelled out" (
  lines: List<Written>,
  seed: u32,
) {
  var pad = copy lines.first_items(8), rng = random.new(seed)
  seats = pad.size
  for edit line in pad {
    if line.ditto is not none { line.ditto = rng.below(seats) }
  }

  expect_as_rewritten(pad, seed)
}

test "however four seats ditto each other, they're spelled out or refused as a circle" {
  pad = List.filled_by(4, seat => {
    source = each(0..=4)
    Written {
      ditto: if source < 4 { source } else { none },
      dish: if seat < 2 { Dish.all[seat] } else { none },
      added: [Change.all[seat]],
      removed: [Change.all[(seat + 1) % 4]],
    }
  })

  expect_as_rewritten(pad, 1)
}
