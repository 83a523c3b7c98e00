test "each dish's code stands for that dish" {
  dish = each(Dish.all)
  expect item_for(dish.code) == some(:dish(dish))
}

test "each change's code stands for that change" {
  change = each(Change.all)
  expect item_for(change.code) == some(:change(change))
}

expect item_for("nP") == some(:change(:no_peanuts))
expect item_for("ramen") is none
expect item_for("") is none

test "an order is written in the menu's order" {
  order = Order { dish: :udon, changes: Set.of([Change.extra_egg, Change.no_peanuts]) }
  expect order.shorthand() == "UD NP XE"
  expect order.in_words() == "udon, no peanuts, extra egg"
  expect Order {}.shorthand() == ""
}

// The claims about marking take these flags on trust.
expect Change.all.filter(change => change.is_dietary).map(change => change.code).join(" ")
  == "NP NS GF VG"
