import ./helpers { AnyRequest, SmallSeat, any_talk, orders, talk_of }

fn ticket_after(remarks: [(Size, Request)]) -> List<Text> {
  talk_of(3, remarks).orders.map(order => order.shorthand())
}

test "the same as hers, but without peanuts" {
  expect ticket_after([(0, orders(:ramen, [:extra_egg])), (1, :same_as(0, :add(:no_peanuts)))])
    == ["RA XE", "RA NP XE", ""]
}

test "a copy doesn't follow the original's later changes" {
  later: Request = each(:amend(:add(:no_garlic)), :switch_to(:pho), :cancel, orders(:soba))
  expect ticket_after([(0, orders(:ramen, [:extra_egg])), (1, :same_as(0, none)), (0, later)])[1]
    == "RA XE"
}

test "the original doesn't follow a copy's later changes" {
  expect ticket_after([
    (0, orders(:ramen, [:extra_egg])),
    (1, :same_as(0, none)),
    (1, :amend(:drop(:extra_egg))),
  ]) == ["RA XE", "RA", ""]
}

test "a copy has the changes that were made before it" {
  expect ticket_after([
    (0, orders(:ramen)),
    (1, :same_as(0, none)),
    (0, :amend(:add(:gluten_free))),
    (0, :switch_to(:laksa)),
    (2, :same_as(0, none)),
  ]) == ["LA GF", "RA", "LA GF"]
}

test "a diner who cancels and orders again starts from nothing" {
  expect ticket_after([(0, orders(:udon, [:extra_egg])), (0, :cancel), (0, orders(:pho))])[0]
    == "PH"
}

// A plain model, which works backward from the last remark and keeps no orders.
fn model_dish(remarks: [Remark], seat: Seat) -> Dish? {
  at = try remarks.find_last_where(remark => remark.seat == seat)
  match remarks[at].request {
    :order(dish, _) | :switch_to(dish) => dish
    :same_as(source, _) => model_dish(remarks[..at], source)
    :amend(_) => model_dish(remarks[..at], seat)
    :cancel => none
  }
}

fn model_wants(remarks: [Remark], seat: Seat, change: Change) -> Bool {
  at = remarks.find_last_where(remark => remark.seat == seat) else return false
  match remarks[at].request {
    :order(_, changes) => changes.has(change)
    :same_as(_, some(:add(named))) | :amend(:add(named)) if named == change => true
    :same_as(_, some(:drop(named))) | :amend(:drop(named)) if named == change => false
    :same_as(source, _) => model_wants(remarks[..at], source, change)
    :amend(_) | :switch_to(_) => model_wants(remarks[..at], seat, change)
    :cancel => false
  }
}

test "the orders agree with the model" (remarks: List<(SmallSeat, AnyRequest)>) {
  heard = any_talk(remarks)
  for seat, order in heard.orders {
    expect order.dish == model_dish(heard.remarks, seat)
    for change in Change.all {
      expect order.changes.has(change) == model_wants(heard.remarks, seat, change)
    }
  }
}
