// Reads the shorthand that the trainee types.
import ./menu { Change, Dish, Item, Order }
import ./talk { Seat }

// A ticket has a line for each seat.
pub fn orders(lines: [Text]) -> List<Order> {
  // Each seat gets what its line spells out to, and only a slip stops the ticket.
  claim fails == any seat in 0..lines.size { read_seat(lines, seat) fails }
  claim if succeeds {
    result.size == lines.size
      and every seat, order in result { read_seat(lines, seat) == some(order) }
  }

  // A ditto stands for the very order that's sent for its seat, wherever on the ticket that is.
  claim if succeeds {
    every seat, order in result {
      parse_line(lines[seat], lines.size) returns line
        and if line.ditto is some(source) {
          is_ditto(line, result[source], order)
        } else {
          order == line.own
        }
    }
  }

  found = List.filled_by(lines.size, seat => read_seat(lines, seat))
  found.map(order => order else panic("a ditto only waits for a seat with a slip"))
}

pub fn has_slip(lines: [Text], seat: Seat) -> Bool {
  _ = read_seat(lines, seat) catch _ { return true }
  false
}

pub fn first_slip(lines: [Text]) -> Seat? {
  List.filled_by(lines.size, seat => has_slip(lines, seat)).find(true)
}

// These are slips of the fingers and not of the memory, so the trainee gets to mend them.
pub type Slip =
  | unknown_code(Text)
  | two_dishes
  | unknown_seat(code: Text, seats: Size)
  | two_dittos
  | circle(Seat)
  | unknown_change(Text)
  | no_ditto

pub fn Slip.message(self) -> Text {
  match self {
    :unknown_code(code) => "{code} isn't on the menu"
    :two_dishes => "a seat gets only one dish"
    :unknown_seat(code, seats) => "{code} isn't a seat from =1 to ={seats}"
    :two_dittos => "a seat gets only one ditto"
    :circle(source) => "={source + 1} leads back to this seat"
    :unknown_change(code) => "{code} doesn't name a change"
    :no_ditto => "- needs a ditto on its line"
  }
}

// Returns a seat's whole order, or none if its ditto leads to another seat's slip. It fails only
// for a slip of the seat's own.
pub fn read_seat(lines: [Text], seat: Seat) -> Order? {
  // A ditto of this seat copies the same order that the seat itself gets.
  claim if succeeds and result is some(order) {
    if spell_out(lines, seat, lines.size - 1) returns some(copied) { copied == order }
  }

  claim if succeeds and result is some(order) {
    parse_line(lines[seat], lines.size) returns line
      and if line.ditto is some(source) {
        source < lines.size
          and spell_out(lines, source, lines.size - 1) is some(copied)
          and is_ditto(line, copied, order)
      } else {
        order == line.own
      }
  }

  line = parse_line(lines[seat], lines.size)
  proof higher_limit_agrees(lines, seat, lines.size)
  source = line.ditto else return line.own
  if leads_to(lines, source, seat, lines.size) { fail Slip.circle(source) }
  spell_out(lines, seat, lines.size)
}

// Dittos may go in a circle, so this and `spell_out` give up after `limit` seats.
fn leads_to(lines: [Text], seat: Seat, goal: Seat, limit: Size) -> Bool {
  if limit == 0 { return false }
  if seat == goal { return true }
  line = parse_line(lines[seat], lines.size) catch _ { return false }
  line.ditto is some(source) and leads_to(lines, source, goal, limit - 1)
}

fn spell_out(lines: [Text], seat: Seat, limit: Size) -> Order? {
  require seat < lines.size

  if limit == 0 { return none }
  line = parse_line(lines[seat], lines.size) catch _ { return none }
  source = line.ditto else return line.own
  line.applied_to(try spell_out(lines, source, limit - 1))
}

proof fn higher_limit_agrees(lines: [Text], seat: Seat, limit: Size) {
  require seat < lines.size, limit > 0
  claim if spell_out(lines, seat, limit - 1) returns some(order) {
    if spell_out(lines, seat, limit) returns some(again) { identical(again, order) }
  }

  if limit > 1 and parse_line(lines[seat], lines.size) returns line and line.ditto is some(source) {
    higher_limit_agrees(lines, source, limit - 1)
  }
}

// What one seat's line says. `own` is the dish and the changes that are written on it.
data TypedOrder { ditto: Seat? = none, removed: Set<Change> = Set(), own: Order = Order {} }

fn TypedOrder.applied_to(self, copied: Order) -> Order {
  kept = copied.changes.difference(@removed)
  Order { dish: @own.dish else copied.dish, changes: kept.union(@own.changes) }
}

spec fn is_ditto(line: TypedOrder, copied: Order, order: Order) -> Bool {
  order.dish == (if line.own.dish is none { copied.dish } else { line.own.dish })
    and every change: Change {
      order.changes.has(change)
        == (line.own.changes.has(change)
          or (copied.changes.has(change) and not line.removed.has(change)))
    }
}

type Code = item(Item) | ditto(Seat) | removal(Change)

pub const separators = ascii_set(" ,")

fn parse_line(text: Str, seats: Size) -> TypedOrder {
  claim if succeeds and result.ditto is some(source) { source < seats }

  var codes = List<Code>()
  for word in text.split_in(separators) {
    if not word.is_empty() { codes.push(parse_code(word, seats)) }
  }

  line_of(codes)
}

fn parse_code(word: Str, seats: Size) -> Code {
  if word.strip_prefix("=") is some(digits) {
    if digits.parse_digits(10) is some(number) and 1 <= number <= seats {
      return :ditto(number - 1)
    }

    fail Slip.unknown_seat(word, seats)
  }

  if word.strip_prefix("-") is some(code) {
    some(:change(change)) = menu.item_for(code) else fail Slip.unknown_change(word)
    return :removal(change)
  }

  :item(menu.item_for(word) else fail Slip.unknown_code(word))
}

fn line_of(codes: [Code]) -> TypedOrder {
  // None of this depends on where a code is in the list.
  claim fails
    == (codes.count(code => code is :item(:dish(_))) > 1
      or codes.count(code => code is :ditto(_)) > 1
      or (codes.any(code => code is :removal(_)) and not codes.any(code => code is :ditto(_))))
  claim if succeeds {
    every dish: Dish {
      (result.own.dish == some(dish)) == codes.has(:item(:dish(dish)))
    }
  }

  claim if succeeds {
    every change: Change {
      result.own.changes.has(change) == codes.has(:item(:change(change)))
    }
  }

  claim if succeeds {
    every seat: Seat { (result.ditto == some(seat)) == codes.has(:ditto(seat)) }
  }

  claim if succeeds {
    every change: Change { result.removed.has(change) == codes.has(:removal(change)) }
  }

  var line = TypedOrder {}
  for code in codes {
    match code {
      :item(:dish(_)) if line.own.dish is not none => fail Slip.two_dishes
      :item(:dish(dish)) => line.own.dish = dish
      :item(:change(change)) => _ = line.own.changes.add(change)
      :ditto(_) if line.ditto is not none => fail Slip.two_dittos
      :ditto(seat) => line.ditto = seat
      :removal(change) => _ = line.removed.add(change)
    }
  }

  if line.ditto is none and not line.removed.is_empty() { fail Slip.no_ditto }
  line
}

pub proof fn item_order_never_matters(typed: [Code], shuffled: [Code]) {
  require is_permutation(typed, shuffled)
  claim (line_of(typed) fails) == (line_of(shuffled) fails)
  claim if line_of(typed) returns line { line_of(shuffled) == line }
}
