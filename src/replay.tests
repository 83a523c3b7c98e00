import ./difficulty { TableSize }
import ./helpers { AnyRequest, SmallSeat, any_talk, orders, talk_of }
import ./script

fn sample() -> Talk {
  talk_of(4, [
    (0, orders(:ramen, [:extra_egg])),    // 0
    (0, :amend(:add(:no_garlic))),        // 1
    (1, :same_as(0, :add(:no_peanuts))),  // 2
    (2, :same_as(1, none)),               // 3
    (0, :switch_to(:pho)),                // 4
    (1, :amend(:drop(:extra_egg))),       // 5
    (3, orders(:udon)),                   // 6
    (3, :cancel),                         // 7
  ])
}

fn behind(seat: Seat, fault: Fault) -> List<Size> {
  trail(sample().remarks, Mistake { seat, fault })
}

test "a diner's own remark is replayed by itself" {
  expect behind(0, :missed(:extra_egg)) == [0]
  expect behind(0, :missed(:no_garlic)) == [1]
  expect behind(0, :wrong_dish) == [4]
  expect behind(1, :missed(:no_peanuts)) == [2]
  expect behind(1, :unwanted(:extra_egg)) == [5]
  expect behind(3, :wrong_dish) == [7]
}

test "a copy is followed back to what was said before it" {
  expect behind(1, :wrong_dish) == [0, 2]
  expect behind(2, :missed(:no_peanuts)) == [2, 3]
  expect behind(2, :missed(:no_garlic)) == [1, 2, 3]
  expect behind(2, :missed(:extra_egg)) == [0, 2, 3]
}

test "a change that nobody asked for replays the order without it" {
  expect behind(0, :unwanted(:vegetarian)) == [0]
}

fn confused_with(seat: Seat, fault: Fault, typed_dish: Dish? = none) -> Size? {
  mix_up(sample(), Mistake { seat, fault }, typed_dish)
}

test "a change that was wrongly carried across a copy is found, in either direction" {
  expect confused_with(1, :wrong_dish, :pho) == 4
  expect confused_with(2, :missed(:extra_egg)) == 5
  expect confused_with(0, :missed(:extra_egg)) == 5
  expect confused_with(0, :unwanted(:no_peanuts)) == 2
}

test "other mistakes aren't blamed on a copy" {
  expect confused_with(1, :wrong_dish, :soba) is none
  expect confused_with(1, :wrong_dish, :udon) is none
  expect confused_with(0, :wrong_dish) is none
}

const copies: Request = :same_as(0, none)
const chili: Request = :amend(:add(:extra_chili))

test "nobody else is blamed for what a diner had, and then gave up" {
  remarks: List<(Size, Request)> = each(
    // Both ask for chili, in either order, and then the copier cancels.
    [(0, orders(:soba)), (1, copies), (1, chili), (0, chili), (1, :cancel)],
    [(0, orders(:soba)), (1, copies), (0, chili), (1, chili), (1, :cancel)],
    // The chili comes with a copy, and is taken back.
    [(0, orders(:soba)), (1, copies), (0, chili), (1, copies), (1, :amend(:drop(:extra_chili)))],
    // It's left over from an order that was scrapped.
    [(1, orders(:pho, [:extra_chili])), (0, orders(:soba)), (1, copies), (0, chili)],
  )

  heard = talk_of(2, remarks)
  expect mix_up(heard, Mistake { seat: 1, fault: :unwanted(:extra_chili) }, :soba) is none
}

// Returns the remarks that are blamed for the mistakes on one seat of this ticket.
fn blamed(heard: Talk, typed: [Order], seat: Seat) -> List<Size> {
  marking.mistakes(heard.orders, typed)
    .filter(mistake => mistake.seat == seat)
    .filter_map(mistake => mix_up(heard, mistake, typed[seat].dish))
}

test "a trainee who only forgets a diner's change of mind isn't warned about that diner" {
  size = each(2..=8)
  for seed in 0..400 {
    heard = script.invent(size, u64(seed))
    for forgotten, remark in heard.remarks {
      if not heard.remarks[..forgotten].any(earlier => earlier.seat == remark.seat) { continue }
      var remembered = Talk.new(size)
      for at, other in heard.remarks {
        if at != forgotten { remembered.hear(other) }
      }

      expect blamed(heard, remembered.orders, remark.seat) == []
    }
  }
}

test "a trainee who gives a copy the original's later change is warned of that remark" {
  later: Request = each(chili, :amend(:drop(:extra_egg)), :switch_to(:pho), orders(:pho), :cancel)
  heard = talk_of(2, [(0, orders(:soba, [:extra_egg])), (1, copies), (0, later)])
  expect blamed(heard, [heard.orders[0], heard.orders[0]], 1) == [2]
}

fn agree_on(fault: Fault, a: Order, b: Order) -> Bool {
  match fault {
    :wrong_dish => a.dish == b.dish
    :missed(change) | :unwanted(change) => a.changes.has(change) == b.changes.has(change)
  }
}

test "the replayed remarks alone give the right answer" (
  remarks: List<(SmallSeat, AnyRequest)>,
  seat: SmallSeat,
  fault: Fault,
) {
  whole = any_talk(remarks)
  found = trail(whole.remarks, Mistake { seat, fault })
  var replayed = Talk.new(3)
  for at in found { replayed.hear(whole.remarks[at]) }
  expect found.is_sorted() and agree_on(fault, replayed.orders[seat], whole.orders[seat])
}

test "at an invented table, any mistake has a remark behind it" (
  size: TableSize,
  seed: u64,
  fault: Fault,
) {
  remarks = script.invent(size, seed).remarks
  for seat in 0..size {
    found = trail(remarks, Mistake { seat, fault })
    expect found.last() is some(at) and remarks[at].seat == seat
  }
}
