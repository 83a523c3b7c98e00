// Finds the remarks behind a mistake. A remark is named by its position in the talk.
import ./marking { Fault, Mistake }
import ./menu { Dish, Order }
import ./talk { Remark, Request, Seat, Talk }

// What a request does to the part of the speaker's order that a fault is in.
type Bearing = decides | takes_from(Seat) | leaves

fn bearing(request: Request, fault: Fault) -> Bearing {
  match request {
    :order(_, _) | :cancel => :decides
    :same_as(_, some(tweak)) | :amend(tweak) if is_about(tweak, fault) => :decides
    :same_as(source, _) => :takes_from(source)
    :switch_to(_) if fault is :wrong_dish => :decides
    :switch_to(_) | :amend(_) => :leaves
  }
}

fn is_about(tweak: talk.Tweak, fault: Fault) -> Bool {
  change = match tweak {
    :add(named) | :drop(named) => named
  }

  fault == :missed(change) or fault == :unwanted(change)
}

// The part of an order that a fault is in: the dish, or whether it has one change.
spec type Part = dish(Dish?) | has_change(Bool)

spec fn part_of(order: Order, fault: Fault) -> Part {
  match fault {
    :wrong_dish => :dish(order.dish)
    :missed(change) | :unwanted(change) => :has_change(order.changes.has(change))
  }
}

spec fn part_after(remarks: [Remark], seat: Seat, fault: Fault) -> Part {
  match fault {
    :wrong_dish => :dish(talk.dish_after(remarks, seat))
    :missed(change) | :unwanted(change) => :has_change(talk.has_after(remarks, seat, change))
  }
}

// What a listener learns about that part from this request alone.
spec fn stated(request: Request, fault: Fault) -> Part? {
  match fault {
    :wrong_dish => match request {
      :order(dish, _) | :switch_to(dish) => :dish(dish)
      :cancel => :dish(none)
      :same_as(_, _) | :amend(_) => none
    }
    :missed(change) | :unwanted(change) => match request {
      :order(_, changes) => :has_change(changes.has(change))
      :cancel => :has_change(false)
      :same_as(_, some(:add(named))) | :amend(:add(named)) if named == change => :has_change(true)
      :same_as(_, some(:drop(named))) | :amend(:drop(named)) if named == change =>
        :has_change(false)
      :same_as(_, _) | :amend(_) | :switch_to(_) => none
    }
  }
}

// Whether the remark copies this seat's part, and says nothing about it itself.
spec fn carries(remark: Remark, from: Seat, fault: Fault) -> Bool {
  remark.request is :same_as(source, _) and source == from and stated(remark.request, fault) is none
}

// Whether this seat neither states nor copies the part in the remarks `from..to`.
spec fn is_left_alone(remarks: [Remark], from: Int, to: Int, seat: Seat, fault: Fault) -> Bool {
  every at, remark in remarks {
    if from <= at < to and remark.seat == seat {
      stated(remark.request, fault) is none and remark.request is not :same_as(_, _)
    }
  }
}

// Whether the remark at `to` copies the part just as the remark at `from` left it.
spec fn passes_on(remarks: [Remark], from: Int, to: Int, fault: Fault) -> Bool {
  0 <= from < to < remarks.size
    and carries(remarks[to], remarks[from].seat, fault)
    and is_left_alone(remarks, from + 1, to, remarks[from].seat, fault)
}

// Returns the remark that decided what the trainee got wrong, and then each copy that carried it to
// the seat of the mistake.
pub fn trail(remarks: [Remark], mistake: Mistake) -> List<Size> {
  spec fault = mistake.fault
  claim every at in result { at < remarks.size }

  // There's a replay, unless the diner never spoke of the matter.
  claim result.is_empty() == is_left_alone(remarks, 0, remarks.size, mistake.seat, fault)

  // It begins with a remark that states the right answer, unless that's a copy of a diner who
  // hadn't spoken of the matter either.
  claim if result.first() is some(first) {
    stated(remarks[first].request, fault) == part_after(remarks, mistake.seat, fault)
      or (remarks[first].request is :same_as(source, _)
        and carries(remarks[first], source, fault)
        and is_left_alone(remarks, 0, first, source, fault))
  }

  // Each of the others copies the speaker before it, who hadn't gone back on it by then.
  claim every step in 1..result.size { passes_on(remarks, result[step - 1], result[step], fault) }

  // It ends with the diner's own last word on the matter.
  claim if result.last() is some(last) {
    remarks[last].seat == mistake.seat
      and is_left_alone(remarks, last + 1, remarks.size, mistake.seat, fault)
  }

  // No replayed remark misleads: each one left its speaker with the right answer.
  claim every at in result {
    part_after(remarks[..=at], remarks[at].seat, fault) == part_after(remarks, mistake.seat, fault)
  }

  var found = List<Size>(), seat = mistake.seat
  for at, remark in reverse remarks {
    invariant every later in found { at <= later < remarks.size }
    invariant part_after(remarks[..at], seat, fault) == part_after(remarks, mistake.seat, fault)
    invariant is_left_alone(remarks, at, found.first() else remarks.size, seat, fault)
    invariant if found.first() is some(first) {
      carries(remarks[first], seat, fault)
    } else {
      seat == mistake.seat
    }

    invariant every step in 1..found.size {
      passes_on(remarks, found[step - 1], found[step], fault)
    }

    invariant if found.last() is some(last) {
      remarks[last].seat == mistake.seat
        and is_left_alone(remarks, last + 1, remarks.size, mistake.seat, fault)
    }

    invariant every later in found {
      part_after(remarks[..=later], remarks[later].seat, fault)
        == part_after(remarks, mistake.seat, fault)
    }

    if remark.seat != seat { continue }
    match bearing(remark.request, mistake.fault) {
      :decides => return [at] + found
      :takes_from(source) => {
        found.insert(0, at)
        seat = source
      }
      :leaves => {}
    }
  }

  found
}

// After a complete talk, any mistake at all has a replay, and that begins with the right answer.
pub proof fn every_mistake_is_explained(heard: Talk, mistake: Mistake) {
  require heard.is_complete() and mistake.seat < heard.orders.size
  claim trail(heard.remarks, mistake).first() is some(first)
    and stated(heard.remarks[first].request, mistake.fault)
      == some(part_of(heard.orders[mistake.seat], mistake.fault))
}

spec fn typed_part(fault: Fault, typed_dish: Dish?) -> Part {
  match fault {
    :wrong_dish => :dish(typed_dish)
    :missed(_) => :has_change(false)
    :unwanted(_) => :has_change(true)
  }
}

// Whether one of the diner's own remarks left them with what the trainee typed.
spec fn once_had(remarks: [Remark], mistake: Mistake, typed: Part) -> Bool {
  any at, remark in remarks {
    remark.seat == mistake.seat and part_after(remarks[..=at], mistake.seat, mistake.fault) == typed
  }
}

// Whether another diner asks here for just what the trainee typed, once one of the two has copied
// the other. A change counts only if it's added or taken back, and not as part of a whole order.
spec fn is_lure(remarks: [Remark], at: Int, mistake: Mistake, typed: Part) -> Bool {
  remark = remarks.get(at) else return false
  remark.seat != mistake.seat
    and stated(remark.request, mistake.fault) == typed
    and (mistake.fault is :wrong_dish or remark.request is :amend(_) | :same_as(_, _))
    and any earlier in remarks[..=at] {
      earlier.request is :same_as(source, _)
        and ((earlier.seat == remark.seat and source == mistake.seat)
          or (earlier.seat == mistake.seat and source == remark.seat))
    }
}

// Looks for the trap that the drill is about: two diners had the same order, one of them changed
// it, and the trainee changed the other's. Returns the remark that made that change.
pub fn mix_up(heard: Talk, mistake: Mistake, typed_dish: Dish?) -> Size? {
  spec typed = typed_part(mistake.fault, typed_dish)

  // It's the latest lure, unless the diner's own remarks explain what was typed.
  claim (result is none)
    == (once_had(heard.remarks, mistake, typed)
      or every at in 0..heard.remarks.size { not is_lure(heard.remarks, at, mistake, typed) })

  claim if result is some(at) {
    is_lure(heard.remarks, at, mistake, typed) and every later in at + 1..heard.remarks.size {
      not is_lure(heard.remarks, later, mistake, typed)
    }
  }

  // Nobody else is blamed for something that the diner had, at any time since they first spoke.
  claim if result is not none {
    every at in 0..heard.remarks.size {
      if any remark in heard.remarks[..=at] { remark.seat == mistake.seat } {
        part_after(heard.remarks[..=at], mistake.seat, mistake.fault) != typed
      }
    }
  }

  if was_once_right(heard, mistake, typed_dish) { return none }
  for at, remark in reverse heard.remarks {
    if remark.seat == mistake.seat { continue }
    were_alike =
      heard.remarks[..=at].any(earlier => is_copy_between(earlier, remark.seat, mistake.seat))
    if were_alike and asks_for(remark.request, mistake.fault, typed_dish) { return at }
  }

  none
}

// If the diner once had what was typed, the trainee need only have missed their change of mind.
fn was_once_right(heard: Talk, mistake: Mistake, typed_dish: Dish?) -> Bool {
  claim result == once_had(heard.remarks, mistake, typed_part(mistake.fault, typed_dish))

  var so_far = Talk.new(heard.orders.size)
  for at, remark in heard.remarks {
    invariant identical(so_far.remarks, heard.remarks[..at])

    so_far.hear(remark)
    if remark.seat != mistake.seat { continue }
    order = so_far.orders[remark.seat]
    is_as_typed = match mistake.fault {
      :wrong_dish => order.dish == typed_dish
      :missed(change) => not order.changes.has(change)
      :unwanted(change) => order.changes.has(change)
    }

    if is_as_typed { return true }
  }

  false
}

fn is_copy_between(remark: Remark, a: Seat, b: Seat) -> Bool {
  :same_as(source, _) = remark.request else return false
  (remark.seat, source) == (a, b) or (remark.seat, source) == (b, a)
}

// Whether the request asks for just what the trainee wrongly typed.
fn asks_for(request: Request, fault: Fault, typed_dish: Dish?) -> Bool {
  match request {
    :order(dish, _) | :switch_to(dish) => fault is :wrong_dish and typed_dish == some(dish)
    :cancel => fault is :wrong_dish and typed_dish is none
    :same_as(_, some(tweak)) | :amend(tweak) => match tweak {
      :add(change) => fault == :unwanted(change)
      :drop(change) => fault == :missed(change)
    }
    :same_as(_, none) => false
  }
}
