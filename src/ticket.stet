// Reads the shorthand that the trainee types for one seat.
import ./menu { Change, Dish, Item, Order }

// These are slips of the fingers and not of the memory, so the trainee gets to mend them.
pub type Slip = unknown_code(Text) | two_dishes

pub fn Slip.message(self) -> Text {
  match self {
    :unknown_code(code) => "{code} isn't on the menu"
    :two_dishes => "a seat gets only one dish"
  }
}

// The codes are separated by spaces or commas.
pub fn read_line(line: Str) -> Order {
  var items = List<Item>()
  for code in line.replace(",", " ").words() {
    items.push(menu.item_for(code) else fail Slip.unknown_code(code))
  }

  order_of(items) else fail Slip.two_dishes
}

// Returns none if there are two dishes.
fn order_of(items: [Item]) -> Order? {
  // None of this depends on where an item is in the list.
  claim (result is none) == (items.count(item => item is :dish(_)) > 1)
  claim if result is some(order) {
    every dish: Dish { (order.dish == some(dish)) == items.has(:dish(dish)) }
  }

  claim if result is some(order) {
    every change: Change { order.changes.has(change) == items.has(:change(change)) }
  }

  var order = Order {}
  for item in items {
    match item {
      :dish(_) if order.dish is not none => return none
      :dish(dish) => order.dish = dish
      :change(change) => _ = order.changes.add(change)
    }
  }

  order
}

pub proof fn item_order_never_matters(typed: [Item], shuffled: [Item]) {
  require is_permutation(typed, shuffled)
  claim order_of(typed) == order_of(shuffled)
}
