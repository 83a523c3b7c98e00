// What the diners ask for, and what each of them has on order as a result.
import ./menu { Change, Dish, Order }

// Seats count from 0 here, and from 1 on the screen.
pub type Seat = Size

pub type Tweak = add(Change) | drop(Change)

pub type Request =
  // "The udon, with extra egg." It replaces whatever the speaker had.
  | order(Dish, Set<Change>)
  // "The same as hers, but without peanuts." So does this.
  | same_as(Seat, Tweak?)
  // "Make mine with extra chili."
  | amend(Tweak)
  // "Make mine the soba, and keep my changes."
  | switch_to(Dish)
  | cancel

// Returns the dietary change that the request asks for in so many words.
pub fn Request.dietary_need(self) -> Change? {
  match self {
    :order(_, changes) => changes.keys().first_where(change => change.is_dietary)
    :same_as(_, some(:add(change))) | :amend(:add(change)) if change.is_dietary => change
    else => none
  }
}

// The kinds of remark, in the order that breaks a tie for the weak spot.
pub table Kind | plural: Str {
  copied_order | "copies"
  amendment    | "amendments"
  switch       | "switches"
  cancellation | "cancellations"
  plain_order  | "plain orders"
}

pub fn Request.kind(self) -> Kind {
  match self {
    :same_as(_, _) => :copied_order
    :amend(_) => :amendment
    :switch_to(_) => :switch
    :cancel => :cancellation
    :order(_, _) => :plain_order
  }
}

pub data Remark { seat: Seat, request: Request }

// The dish that a seat has once these remarks have been made. A copy looks only at the remarks
// before it.
pub spec fn dish_after(remarks: [Remark], seat: Seat) -> Dish? {
  last = remarks.last() else return none
  earlier = remarks[..remarks.size - 1]
  if last.seat != seat { return dish_after(earlier, seat) }
  match last.request {
    :order(dish, _) | :switch_to(dish) => dish
    :same_as(source, _) => dish_after(earlier, source)
    :amend(_) => dish_after(earlier, seat)
    :cancel => none
  }
}

// The same, for whether the seat has this change.
pub spec fn has_after(remarks: [Remark], seat: Seat, change: Change) -> Bool {
  last = remarks.last() else return false
  earlier = remarks[..remarks.size - 1]
  if last.seat != seat { return has_after(earlier, seat, change) }
  match last.request {
    :order(_, changes) => changes.has(change)
    :same_as(_, some(:add(named))) | :amend(:add(named)) if named == change => true
    :same_as(_, some(:drop(named))) | :amend(:drop(named)) if named == change => false
    :same_as(source, _) => has_after(earlier, source, change)
    :amend(_) | :switch_to(_) => has_after(earlier, seat, change)
    :cancel => false
  }
}

pub type Talk {
  pub readonly remarks: List<Remark>,
  // By seat, as they stand after the last remark.
  pub readonly orders: List<Order>,
}
  // However a talk was made, its orders are what its remarks add up to.
  claim every seat in 0..@orders.size { @orders[seat].dish == dish_after(@remarks, seat) }
  claim every seat in 0..@orders.size {
    every change: Change {
      @orders[seat].changes.has(change) == has_after(@remarks, seat, change)
    }
  }

pub spec fn has_ordered(remarks: [Remark], seat: Seat) -> Bool {
  any remark in remarks {
    remark.seat == seat and remark.request is :order(_, _) | :same_as(_, _)
  }
}

// Whether nobody copies a diner who hasn't ordered yet.
pub spec fn copies_have_sources(remarks: [Remark]) -> Bool {
  every at, remark in remarks {
    if remark.request is :same_as(source, _) { has_ordered(remarks[..at], source) }
  }
}

// Whether the talk leaves nothing about any seat unsaid.
pub spec fn Talk.is_complete(self) -> Bool {
  copies_have_sources(@remarks) and every seat in 0..@orders.size { has_ordered(@remarks, seat) }
}

pub fn Talk.new(seats: Size) -> Talk {
  claim result.remarks.is_empty() and result.orders.size == seats
  claim every order in result.orders { order.dish is none and order.changes.is_empty() }

  Talk { remarks: [], orders: List.filled(seats, Order {}) }
}

// Whether `after` is `before` with this tweak, and with no other difference.
spec fn is_tweaked(before: Order, tweak: Tweak?, after: Order) -> Bool {
  after.dish == before.dish and every change: Change {
    after.changes.has(change) == match tweak {
      some(:add(added)) => change == added or before.changes.has(change)
      some(:drop(dropped)) => change != dropped and before.changes.has(change)
      none => before.changes.has(change)
    }
  }
}

pub fn Talk.hear(edit self, remark: Remark) {
  require remark.seat < @orders.size
  require if remark.request is :same_as(source, _) { source < @orders.size }

  claim @remarks == old @remarks + [remark] and @orders.size == (old @orders).size

  // Nobody's order changes because of what somebody else says.
  claim every seat in 0..@orders.size {
    seat == remark.seat or @orders[seat] == (old @orders)[seat]
  }

  // The speaker gets what they asked for. A copy is of the order as it stood at this moment.
  spec before = (old @orders)[remark.seat]
  claim match remark.request {
    :order(dish, changes) => @orders[remark.seat] == Order { dish, changes }
    :same_as(source, tweak) => is_tweaked((old @orders)[source], tweak, @orders[remark.seat])
    :amend(tweak) => is_tweaked(before, tweak, @orders[remark.seat])
    :switch_to(dish) => @orders[remark.seat] == Order { dish, changes: before.changes }
    :cancel => @orders[remark.seat].dish is none and @orders[remark.seat].changes.is_empty()
  }

  match remark.request {
    :order(dish, changes) => @orders[remark.seat] = Order { dish, changes }
    :same_as(source, tweak) => {
      @orders[remark.seat] = copy @orders[source]
      if tweak is some(difference) { apply(difference, edit @orders[remark.seat]) }
    }
    :amend(tweak) => apply(tweak, edit @orders[remark.seat])
    :switch_to(dish) => @orders[remark.seat].dish = dish
    :cancel => @orders[remark.seat] = Order {}
  }

  @remarks.push(remark)
}

fn apply(tweak: Tweak, edit order: Order) {
  match tweak {
    :add(change) => _ = order.changes.add(change)
    :drop(change) => _ = order.changes.swap_remove(change)
  }
}
