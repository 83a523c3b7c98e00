// Reads the shorthand that the trainee types.
import ./menu { Change, Dish, Item, Order }
import ./talk { Seat }

// A ticket that's being typed, with a line for each seat.
pub data Draft {
  lines: List<Text>,
  // The seat that last stopped the ticket, and its line as it was then.
  refused: (Seat, Text)? = none,
  // The seat that was last typed on, and the place in its line where that ended.
  last_edit: (Seat, Size)? = none,
  // How far its screen has scrolled.
  top_row: Int = 0,
}

pub fn Draft.blank(seats: Size) -> Draft { Draft { lines: List.filled(seats, Text()) } }

pub fn Draft.first_slip(self) -> Seat? {
  List.filled_by(@lines.size, seat => @has_slip(seat)).find(true)
}

pub fn Draft.refuse(edit self) { @refused = @first_slip().map(seat => (seat, @lines[seat])) }

// Returns the seat that stopped the ticket, while its line is as it was. A circle of dittos can
// also be mended on another line.
pub fn Draft.refused_seat(self) -> Seat? {
  (seat, line) = try @refused
  if @lines[seat] == line and @has_slip(seat) { seat } else { none }
}

pub fn Draft.orders(self) -> List<Order> {
  // Each seat gets what its line spells out to, and only a slip stops the ticket.
  claim fails == any seat in 0..@lines.size { read_seat(@lines, seat) fails }
  claim if succeeds {
    result.size == @lines.size
      and every seat, order in result { read_seat(@lines, seat) == some(order) }
  }

  // A ditto stands for the very order that's sent for its seat, wherever on the ticket that is.
  claim if succeeds {
    every seat, order in result {
      parse_line(@lines[seat], @lines.size) returns line
        and if line.ditto is some(source) {
          is_ditto(line, result[source], order)
        } else {
          order == line.own
        }
    }
  }

  found = List.filled_by(@lines.size, seat => read_seat(@lines, seat))
  found.map(order => order else panic("a ditto only waits for a seat with a slip"))
}

fn Draft.has_slip(self, seat: Seat) -> Bool {
  _ = read_seat(@lines, seat) catch _ { return true }
  false
}

// Returns the lines to read back while the trainee is on the `current` seat.
pub fn Draft.finished_lines(self, current: Seat?) -> List<Text> {
  var lines = @lines
  if current is some(seat) and @refused_seat() != seat {
    cursor = if @last_edit is some((edited, at)) and edited == seat { at } else { lines[seat].size }
    lines[seat] = finished_codes(@lines[seat], cursor)
  }

  lines
}

// Leaves off a last code of which only one letter has been typed so far.
fn finished_part(line: Str) -> Str {
  last = line.split_in(separators).last() else return line
  if last.size == 1 { line[..line.size - 1] } else { line }
}

// Also leaves out a ditto or a "-" code that's half typed at `cursor`.
fn finished_codes(line: Str, cursor: Size) -> Text {
  at = line.first_bytes(cursor).bytes.count(byte => separators.has(byte))
  word = line.split_in(separators).list()[at]
  is_half_typed = word == "=" or (word.starts_with("-") and word.size <= 2)
  if not is_half_typed { return finished_part(line) }

  var words = finished_part(line).split_in(separators).list()
  words[at] = ""

  // The "-" codes are about to get their ditto.
  if word == "=" and line.count("=") == 1 { words.retain(other => not other.starts_with("-")) }
  words.join(" ")
}

// Returns the position in `after` at which the edit that made it from `before` ended.
pub fn end_of_edit(before: Str, after: Str) -> Size {
  var same: Size = 0
  while same < min(before.size, after.size) and before[same] == after[same] { same += 1 }
  same + max(after.size - before.size, 0)
}

// Returns the digit that an edit added to a line with a ditto, unless that went right after a "=".
pub fn stray_digit(before: Str, after: Str) -> Int? {
  if after.size != before.size + 1 or not before.contains("=") { return none }
  at = end_of_edit(before, after) - 1
  if after.get(at - 1) == '=' { none } else { Int(try after[at].to_digit(10)) }
}

// These are slips of the fingers and not of the memory, so the trainee gets to mend them.
pub type Slip =
  | unknown_code(Text)
  | two_dishes
  | unknown_seat(code: Text, seats: Size)
  | two_dittos
  | circle(Seat)
  | unknown_change(Text)
  | no_ditto

pub fn Slip.message(self) -> Text {
  match self {
    :unknown_code(code) => "{code} isn't on the menu"
    :two_dishes => "a seat gets only one dish"
    :unknown_seat(code, seats) => "{code} isn't a seat from =1 to ={seats}"
    :two_dittos => "a seat gets only one ditto"
    :circle(source) => "={source + 1} leads back to this seat"
    :unknown_change(code) => "{code} doesn't name a change"
    :no_ditto => "- needs a ditto on its line"
  }
}

// Returns a seat's whole order, or none if its ditto leads to another seat's slip. It fails only
// for a slip of the seat's own.
pub fn read_seat(lines: [Text], seat: Seat) -> Order? {
  // A ditto of this seat copies the same order that the seat itself gets.
  claim if succeeds and result is some(order) {
    if spell_out(lines, seat, lines.size - 1) returns some(copied) { copied == order }
  }

  claim if succeeds and result is some(order) {
    parse_line(lines[seat], lines.size) returns line
      and if line.ditto is some(source) {
        source < lines.size
          and spell_out(lines, source, lines.size - 1) is some(copied)
          and is_ditto(line, copied, order)
      } else {
        order == line.own
      }
  }

  line = parse_line(lines[seat], lines.size)
  proof higher_limit_agrees(lines, seat, lines.size)
  source = line.ditto else return line.own
  if leads_to(lines, source, seat, lines.size) { fail Slip.circle(source) }
  spell_out(lines, seat, lines.size)
}

// Dittos may go in a circle, so this and `spell_out` give up after `limit` seats.
fn leads_to(lines: [Text], seat: Seat, goal: Seat, limit: Size) -> Bool {
  if limit == 0 { return false }
  if seat == goal { return true }
  line = parse_line(lines[seat], lines.size) catch _ { return false }
  line.ditto is some(source) and leads_to(lines, source, goal, limit - 1)
}

fn spell_out(lines: [Text], seat: Seat, limit: Size) -> Order? {
  require seat < lines.size

  if limit == 0 { return none }
  line = parse_line(lines[seat], lines.size) catch _ { return none }
  source = line.ditto else return line.own
  line.applied_to(try spell_out(lines, source, limit - 1))
}

proof fn higher_limit_agrees(lines: [Text], seat: Seat, limit: Size) {
  require seat < lines.size, limit > 0
  claim if spell_out(lines, seat, limit - 1) returns some(order) {
    if spell_out(lines, seat, limit) returns some(again) { identical(again, order) }
  }

  if limit > 1 and parse_line(lines[seat], lines.size) returns line and line.ditto is some(source) {
    higher_limit_agrees(lines, source, limit - 1)
  }
}

// What one seat's line says. `own` is the dish and the changes that are written on it.
data Line { ditto: Seat? = none, removed: Set<Change> = Set(), own: Order = Order {} }

fn Line.applied_to(self, copied: Order) -> Order {
  kept = copied.changes.difference(@removed)
  Order { dish: @own.dish else copied.dish, changes: kept.union(@own.changes) }
}

spec fn is_ditto(line: Line, copied: Order, order: Order) -> Bool {
  order.dish == (if line.own.dish is none { copied.dish } else { line.own.dish })
    and every change: Change {
      order.changes.has(change)
        == (line.own.changes.has(change)
          or (copied.changes.has(change) and not line.removed.has(change)))
    }
}

type Code = item(Item) | ditto(Seat) | removal(Change)

const separators = ascii_set(" ,")

fn parse_line(text: Str, seats: Size) -> Line {
  claim if succeeds and result.ditto is some(source) { source < seats }

  var codes = List<Code>()
  for word in text.split_in(separators) {
    if not word.is_empty() { codes.push(parse_code(word, seats)) }
  }

  line_of(codes)
}

fn parse_code(word: Str, seats: Size) -> Code {
  if word.strip_prefix("=") is some(digits) {
    if digits.parse_digits(10) is some(number) and 1 <= number <= seats {
      return :ditto(number - 1)
    }

    fail Slip.unknown_seat(word, seats)
  }

  if word.strip_prefix("-") is some(code) {
    some(:change(change)) = menu.item_for(code) else fail Slip.unknown_change(word)
    return :removal(change)
  }

  :item(menu.item_for(word) else fail Slip.unknown_code(word))
}

fn line_of(codes: [Code]) -> Line {
  // None of this depends on where a code is in the list.
  claim fails
    == (codes.count(code => code is :item(:dish(_))) > 1
      or codes.count(code => code is :ditto(_)) > 1
      or (codes.any(code => code is :removal(_)) and not codes.any(code => code is :ditto(_))))
  claim if succeeds {
    every dish: Dish {
      (result.own.dish == some(dish)) == codes.has(:item(:dish(dish)))
    }
  }

  claim if succeeds {
    every change: Change {
      result.own.changes.has(change) == codes.has(:item(:change(change)))
    }
  }

  claim if succeeds {
    every seat: Seat { (result.ditto == some(seat)) == codes.has(:ditto(seat)) }
  }

  claim if succeeds {
    every change: Change { result.removed.has(change) == codes.has(:removal(change)) }
  }

  var line = Line {}
  for code in codes {
    match code {
      :item(:dish(_)) if line.own.dish is not none => fail Slip.two_dishes
      :item(:dish(dish)) => line.own.dish = dish
      :item(:change(change)) => _ = line.own.changes.add(change)
      :ditto(_) if line.ditto is not none => fail Slip.two_dittos
      :ditto(seat) => line.ditto = seat
      :removal(change) => _ = line.removed.add(change)
    }
  }

  if line.ditto is none and not line.removed.is_empty() { fail Slip.no_ditto }
  line
}

pub proof fn item_order_never_matters(typed: [Code], shuffled: [Code]) {
  require is_permutation(typed, shuffled)
  claim (line_of(typed) fails) == (line_of(shuffled) fails)
  claim if line_of(typed) returns line { line_of(shuffled) == line }
}
