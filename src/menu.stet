// What the kitchen makes, and the shorthand for it.

pub table Dish | code: Str | label: Str {
  ramen        | "RA"      | "ramen"
  udon         | "UD"      | "udon"
  soba         | "SO"      | "soba"
  pho          | "PH"      | "pho"
  laksa        | "LA"      | "laksa"
  chow_mein    | "CM"      | "chow mein"
}

// No change contradicts another, so any of them can go on any dish together.
pub table Change | code: Str | label: Str      | is_dietary: Bool {
  no_peanuts     | "NP"      | "no peanuts"    | true
  no_shellfish   | "NS"      | "no shellfish"  | true
  gluten_free    | "GF"      | "gluten-free"   | true
  vegetarian     | "VG"      | "vegetarian"    | true
  extra_chili    | "XC"      | "extra chili"   | false
  extra_egg      | "XE"      | "extra egg"     | false
  extra_noodles  | "XN"      | "extra noodles" | false
  no_garlic      | "NG"      | "no garlic"     | false
}

pub type Item = dish(Dish) | change(Change)

// Finds the item that a code stands for, in capitals or not.
pub fn item_for(code: Str) -> Item? {
  if Dish.all.first_where(dish => dish.code.equals_no_case_ascii(code)) is some(dish) {
    return :dish(dish)
  }

  :change(try Change.all.first_where(change => change.code.equals_no_case_ascii(code)))
}

// What one seat gets. `Order {}` is nothing at all.
pub data Order { dish: Dish? = none, changes: Set<Change> = Set() }

// Lists the dish and then the changes, in the menu's order.
pub fn Order.items(self) -> List<Item> {
  var items = List<Item>()
  if @dish is some(dish) { items.push(:dish(dish)) }
  for change in Change.all {
    if @changes.has(change) { items.push(:change(change)) }
  }

  items
}

pub fn Item.code(self) -> Text {
  match self {
    :dish(dish) => dish.code
    :change(change) => change.code
  }
}

pub fn Item.label(self) -> Text {
  match self {
    :dish(dish) => dish.label
    :change(change) => change.label
  }
}

pub fn Order.shorthand(self) -> Text { @items().map(item => item.code()).join(" ") }

pub fn Order.in_words(self) -> Text { @items().map(item => item.label()).join(", ") }
