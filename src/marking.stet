// Compares a ticket with what the table wanted. Both are a list of orders, by seat.
import ./menu { Change, Order }
import ./talk { Seat }

pub type Fault =
  // Another dish, none for a diner who wanted one, or one for a diner who canceled.
  | wrong_dish
  | missed(Change)
  | unwanted(Change)

pub data Mistake { seat: Seat, fault: Fault }

pub fn Mistake.is_missed_dietary(self) -> Bool {
  claim result == (@fault is :missed(change) and change.is_dietary)

  if @fault is :missed(change) { change.is_dietary } else { false }
}

// A fault in the dish doesn't depend on the changes, nor one in the changes on the dish.
spec fn is_fault(fault: Fault, wanted: Order, typed: Order) -> Bool {
  match fault {
    :wrong_dish => typed.dish != wanted.dish
    :missed(change) => wanted.changes.has(change) and not typed.changes.has(change)
    :unwanted(change) => typed.changes.has(change) and not wanted.changes.has(change)
  }
}

fn faults(wanted: Order, typed: Order) -> List<Fault> {
  claim every fault: Fault { result.has(fault) == is_fault(fault, wanted, typed) }
  claim result.is_empty() == (typed == wanted)

  var found = List<Fault>()
  if typed.dish != wanted.dish { found.push(:wrong_dish) }
  for change in Change.all {
    match (wanted.changes.has(change), typed.changes.has(change)) {
      (true, false) => found.push(:missed(change))
      (false, true) => found.push(:unwanted(change))
      else => {}
    }
  }

  found
}

// Lists the missed dietary requests, and then the other mistakes. Each part is in seat order.
pub fn mistakes(wanted: [Order], typed: [Order]) -> List<Mistake> {
  require typed.size == wanted.size

  // Every mistake is reported, and nothing else is.
  claim every mistake: Mistake {
    result.has(mistake)
      == (mistake.seat < wanted.size
        and is_fault(mistake.fault, wanted[mistake.seat], typed[mistake.seat]))
  }

  // No other mistake comes before a missed dietary request.
  claim every later in 0..result.size {
    every earlier in 0..later {
      if result[later].is_missed_dietary() { result[earlier].is_missed_dietary() }
    }
  }

  // No wrong ticket is called perfect, and no right one is faulted.
  claim result.is_empty() == every seat in 0..wanted.size { typed[seat] == wanted[seat] }

  var found = List<Mistake>()
  for seat in 0..wanted.size {
    invariant every mistake: Mistake {
      found.has(mistake)
        == (mistake.seat < seat
          and is_fault(mistake.fault, wanted[mistake.seat], typed[mistake.seat]))
    }

    invariant found.is_empty() == every done in 0..seat { typed[done] == wanted[done] }

    found.append(faults(wanted[seat], typed[seat]).map(fault => Mistake { seat, fault }))
  }

  found.filter(mistake => mistake.is_missed_dietary())
    + found.filter(mistake => not mistake.is_missed_dietary())
}

pub data Tally { right: Int = 0, total: Int = 0 }

pub fn Tally.add(edit self, more: Tally) {
  @right += more.right
  @total += more.total
}

fn Tally.count(edit self, is_right: Bool) {
  @add(Tally { right: if is_right { 1 } else { 0 }, total: 1 })
}

pub data Score { dishes: Tally = Tally {}, changes: Tally = Tally {} }

pub fn Score.summary(self) -> Text {
  "Dishes {@dishes.right}/{@dishes.total} · Changes {@changes.right}/{@changes.total}"
}

// Every seat counts as a dish, and a change counts if it was wanted or typed.
pub fn score(wanted: [Order], typed: [Order]) -> Score {
  require typed.size == wanted.size

  // The score for dishes looks only at the dishes, and that for changes only at the changes.
  spec seats = range_list(0, wanted.size)
  claim result.dishes.total == wanted.size
  claim result.dishes.right == seats.count(seat => typed[seat].dish == wanted[seat].dish)
  claim result.changes.right == seats.sum(
    seat => Change.all.count(
      change => wanted[seat].changes.has(change) and typed[seat].changes.has(change)
    )
  )
  claim result.changes.total == seats.sum(
    seat => Change.all.count(
      change => wanted[seat].changes.has(change) or typed[seat].changes.has(change)
    )
  )

  var total = Score {}
  for seat, order in wanted {
    total.dishes.count(typed[seat].dish == order.dish)
    for change in Change.all {
      (is_wanted, is_typed) = (order.changes.has(change), typed[seat].changes.has(change))
      if is_wanted or is_typed { total.changes.count(is_wanted and is_typed) }
    }
  }

  total
}
