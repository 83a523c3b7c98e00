// Invents what a table asks for.
import random { Rng }
import ./difficulty { TableSize }
import ./menu { Change, Dish, Order }
import ./talk { Remark, Request, Seat, Talk, Tweak }

// A diner doesn't add to an order that has this many changes, except for their own dietary need.
const enough_changes = 3

type Turn = first_order(Seat) | second_thought

// Whether the request names this change as one that the speaker wants.
spec fn asks_for(request: Request, change: Change) -> Bool {
  match request {
    :order(_, changes) => changes.has(change)
    :same_as(_, some(:add(added))) | :amend(:add(added)) => added == change
    else => false
  }
}

// Whether everyone who has a dish also has each dietary change that they've asked for.
pub spec fn meets_needs(remarks: [Remark]) -> Bool {
  every remark in remarks {
    every change: Change {
      if change.is_dietary and asks_for(remark.request, change) {
        talk.dish_after(remarks, remark.seat) is none
          or talk.has_after(remarks, remark.seat, change)
      }
    }
  }
}

type Writer {
  rng: Rng,
  talk: Talk,
  // The dietary change that each seat has asked for in their own words. They never give it up.
  needs: Map<Seat, Change> = Map(),
}
  claim every remark in @talk.remarks {
    remark.seat < @talk.orders.size and every change: Change {
      if change.is_dietary and asks_for(remark.request, change) {
        @needs.get(remark.seat) == change
      }
    }
  }

  claim every seat, order in @talk.orders {
    if @needs.get(seat) is some(need) {
      need.is_dietary and (order.dish is none or order.changes.has(need))
    }
  }

  claim every count in 0..=@talk.remarks.size { meets_needs(@talk.remarks[..count]) }
  claim talk.copies_have_sources(@talk.remarks)
  claim every seat, order in @talk.orders {
    order.dish is none or talk.has_ordered(@talk.remarks, seat)
  }

// Whether the order that the request copies or changes is there.
spec fn Writer.makes_sense(self, seat: Seat, request: Request) -> Bool {
  match request {
    :order(_, _) => true
    :same_as(source, _) => talk.dish_after(@talk.remarks, source) is not none
    :amend(_) | :switch_to(_) | :cancel => talk.dish_after(@talk.remarks, seat) is not none
  }
}

// Whether the request leaves this seat with its dietary need, and doesn't add a second one.
spec fn Writer.is_safe(self, seat: Seat, request: Request) -> Bool {
  need: Change? = @needs.get(seat)
  adds_no_other = every a: Change {
    every b: Change {
      if a.is_dietary
          and b.is_dietary
          and asks_for(request, a)
          and (asks_for(request, b) or need == b) {
        a == b
      }
    }
  }

  adds_no_other
    and if need is some(kept) {
      match request {
        :order(_, changes) => changes.has(kept)
        :same_as(source, tweak) => tweak == some(:add(kept))
          or (tweak != some(:drop(kept)) and talk.has_after(@talk.remarks, source, kept))
        :amend(tweak) => tweak != :drop(kept)
        :switch_to(_) | :cancel => true
      }
    }
}

// Everyone orders, in no particular order, and some change their minds. There's always a copy, and
// a change of mind after it by one of the two diners.
pub fn invent(size: TableSize, seed: u64) -> Talk {
  claim result.orders.size == size and result.is_complete()

  // At no point in the talk does anyone have food that they've said they can't eat.
  claim every count in 0..=result.remarks.size { meets_needs(result.remarks[..count]) }

  var writer = Writer { rng: random.new(seed), talk: Talk.new(size) }
  sure_to_copy = writer.rng.between(1, size - 1)
  var ordered = List<Seat>()
  turns = writer.plan_turns(size)
  for at, turn in turns {
    invariant every done in turns[..at] {
      if done is :first_order(seat) { talk.has_ordered(writer.talk.remarks, seat) }
    }

    match turn {
      :first_order(seat) => {
        copies = ordered.size == sure_to_copy or writer.rng.chance(0.3)
        writer.say(seat, if copies { writer.copied_order(seat) } else { writer.new_order(seat) })
        ordered.push(seat)
      }
      :second_thought => writer.think_again(writer.pick(ordered))
    }
  }

  writer.think_again(writer.pick(seats_in_copies(writer.talk)))
  writer.talk
}

// Second thoughts can come before the last diner has ordered, so that some copies are of orders
// that have already changed.
fn Writer.plan_turns(edit self, size: TableSize) -> List<Turn> {
  claim every seat in 0..size { result.has(:first_order(seat)) }
  claim identical(self, Writer { ..old self, rng: @rng })

  var turns = List.filled_by(size, seat => Turn.first_order(seat))
  @rng.shuffle(edit turns)
  for _ in 0..size / 2 { turns.insert(@rng.between(2, turns.size), :second_thought) }
  turns
}

fn seats_in_copies(heard: Talk) -> List<Seat> {
  var seats = List<Seat>()
  for remark in heard.remarks {
    if remark.request is :same_as(source, _) { seats.extend([remark.seat, source]) }
  }

  seats
}

fn Writer.say(edit self, seat: Seat, request: Request) {
  proved require @makes_sense(seat, request) and @is_safe(seat, request)

  if request.dietary_need() is some(need) { @needs[seat] = need }
  @talk.hear(Remark { seat, request })
}

fn Writer.think_again(edit self, seat: Seat) {
  order = copy @talk.orders[seat]
  is_only_order = @talk.orders.count(other => other.dish is not none) == 1
  request: Request = match @rng.below(100) {
    _ if order.dish is none => @new_order(seat)
    0..=14 if not is_only_order => :cancel
    15..=29 => @copied_order(seat)
    30..=54 => :switch_to(@other_dish(seat))
    else => :amend(@tweak(seat, order))
  }

  @say(seat, request)
}

fn Writer.new_order(edit self, seat: Seat) -> Request {
  claim result is :order(_, _) | :same_as(_, _)
  claim @makes_sense(seat, result) and @is_safe(seat, result)
  claim identical(self, Writer { ..old self, rng: @rng })

  var changes = Set<Change>()
  if @needs.get(seat) is some(need) {
    _ = changes.add(need)
  } else if @rng.chance(0.3) {
    _ = changes.add(@pick(Change.all.filter(change => change.is_dietary)))
  }

  if @rng.chance(0.55) {
    _ = changes.add(@pick(Change.all.filter(change => not change.is_dietary)))
  }

  :order(@other_dish(seat), changes)
}

// If nobody else has anything different to copy, the diner orders from the menu.
fn Writer.copied_order(edit self, seat: Seat) -> Request {
  claim result is :order(_, _) | :same_as(_, _)
  claim @makes_sense(seat, result) and @is_safe(seat, result)
  claim identical(self, Writer { ..old self, rng: @rng })

  sources = List.filled_by(@talk.orders.size, other => other).filter(other => {
    @talk.orders[other].dish is not none and @talk.orders[other].dish != @talk.orders[seat].dish
  })

  source = @rng.choice(sources) else return @new_order(seat)
  original = copy @talk.orders[source]
  if @needs.get(seat) is some(need) and not original.changes.has(need) {
    return :same_as(source, :add(need))
  }

  :same_as(source, if @rng.chance(0.65) { some(@tweak(seat, original)) } else { none })
}

// Returns a tweak that makes a difference to this order.
fn Writer.tweak(edit self, seat: Seat, order: Order) -> Tweak {
  claim if @needs.get(seat) is some(kept) {
    result != :drop(kept) and not (result is :add(added) and added.is_dietary)
  }

  claim identical(self, Writer { ..old self, rng: @rng })

  need: Change? = @needs.get(seat)
  droppable = order.changes.keys().filter(change => some(change) != need)
  is_full = order.changes.size >= enough_changes
  if not droppable.is_empty() and (is_full or @rng.chance(0.35)) { return :drop(@pick(droppable)) }

  :add(@pick(Change.all.filter(change => {
    not order.changes.has(change) and (need is none or not change.is_dietary)
  })))
}

fn Writer.other_dish(edit self, seat: Seat) -> Dish {
  @pick(Dish.all.filter(dish => some(dish) != @talk.orders[seat].dish))
}

fn Writer.pick<T: Copy>(edit self, choices: [T]) -> T {
  @rng.choice(choices) else panic("every caller has something to choose from")
}
