// Reads the shorthand that the trainee types.
import ./menu { Change, Dish, Item, Order }
import ./talk { Seat }

// A ticket that's being typed, with a line for each seat.
pub data Draft {
  lines: List<Text>,
  // The seat that last stopped the ticket, and its line as it was then.
  refused: (Seat, Text)? = none,
}

pub fn Draft.blank(seats: Size) -> Draft { Draft { lines: List.filled(seats, Text()) } }

pub fn Draft.first_slip(self) -> Seat? { @lines.find_where(line => not is_readable(line)) }

pub fn Draft.refuse(edit self) { @refused = @first_slip().map(seat => (seat, @lines[seat])) }

// Returns the seat that stopped the ticket, while its line is as it was.
pub fn Draft.refused_seat(self) -> Seat? {
  (seat, line) = try @refused
  if @lines[seat] == line { seat } else { none }
}

pub fn Draft.orders(self) -> List<Order> {
  // Each seat gets what's on its own line, and only a slip stops the ticket.
  claim fails == any line in @lines { read_line(line) fails }
  claim if succeeds {
    result.size == @lines.size and every seat, line in @lines { result[seat] == read_line(line) }
  }

  @lines.map(line => read_line(line))
}

fn is_readable(line: Str) -> Bool {
  _ = read_line(line) catch _ { return false }
  true
}

// Leaves off a last code of which only one letter has been typed so far.
pub fn finished_part(line: Str) -> Str {
  last = line.split_in(separators).last() else return line
  if last.size == 1 { line[..line.size - 1] } else { line }
}

// These are slips of the fingers and not of the memory, so the trainee gets to mend them.
pub type Slip = unknown_code(Text) | two_dishes

pub fn Slip.message(self) -> Text {
  match self {
    :unknown_code(code) => "{code} isn't on the menu"
    :two_dishes => "a seat gets only one dish"
  }
}

const separators = ascii_set(" ,")

pub fn read_line(line: Str) -> Order {
  var items = List<Item>()
  for code in line.split_in(separators) {
    if code.is_empty() { continue }
    items.push(menu.item_for(code) else fail Slip.unknown_code(code))
  }

  order_of(items) else fail Slip.two_dishes
}

// Returns none if there are two dishes.
fn order_of(items: [Item]) -> Order? {
  // None of this depends on where an item is in the list.
  claim (result is none) == (items.count(item => item is :dish(_)) > 1)
  claim if result is some(order) {
    every dish: Dish { (order.dish == some(dish)) == items.has(:dish(dish)) }
  }

  claim if result is some(order) {
    every change: Change { order.changes.has(change) == items.has(:change(change)) }
  }

  var order = Order {}
  for item in items {
    match item {
      :dish(_) if order.dish is not none => return none
      :dish(dish) => order.dish = dish
      :change(change) => _ = order.changes.add(change)
    }
  }

  order
}

pub proof fn item_order_never_matters(typed: [Item], shuffled: [Item]) {
  require is_permutation(typed, shuffled)
  claim order_of(typed) == order_of(shuffled)
}
