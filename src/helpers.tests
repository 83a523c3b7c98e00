// Short ways to write talks, tickets and records, and the checks that every table has to pass.
import time { Date }
import ./listener { Note, listen }
import ./menu { Change, Dish, Order }
import ./party { Party }
import ./record { Entry, Heard }
import ./record_format
import ./talk { Remark, Request, Talk, Tweak }
import ./ticket

pub fn january(day: Int) -> Date { Date.of(2027, 1, day) else panic("there's no such day") }

pub fn entry(day: Int, remarks: Size = 13) -> Entry {
  Entry {
    date: january(day),
    seats: 8,
    next_size: 8,
    is_perfect: true,
    dietary_missed: 0,
    remarks: List.filled(remarks, Heard { kind: :switch, is_lost: false }),
  }
}

pub fn record_text(entries: [Entry]) -> Text {
  record_format.header + entries.map(saved => record_format.line(saved)).join("")
}

pub fn ticket_of(lines: [Str]) -> List<Order> { ticket.orders(lines.map(line => copy line)) }

pub fn orders(dish: Dish, changes: [Change] = []) -> Request { :order(dish, Set.of(changes)) }

pub fn talk_of(seats: Size, remarks: [(Size, Request)]) -> Talk {
  var heard = Talk.new(seats)
  for (seat, request) in remarks { heard.hear(Remark { seat, request }) }
  heard
}

// With only three seats, generated remarks often concern the same diners.
pub type SmallSeat = Int where 0 <= it < 3

pub type AnyRequest =
  | order(Dish, List<Change>)
  | same_as(SmallSeat, Tweak?)
  | amend(Tweak)
  | switch_to(Dish)
  | cancel

pub fn any_talk(remarks: [(SmallSeat, AnyRequest)]) -> Talk {
  var heard = Talk.new(3)
  for (seat, generated) in remarks {
    request: Request = match generated {
      :order(dish, changes) => orders(dish, changes)
      :same_as(source, tweak) => :same_as(source, tweak)
      :amend(tweak) => :amend(tweak)
      :switch_to(dish) => :switch_to(dish)
      :cancel => :cancel
    }

    heard.hear(Remark { seat, request })
  }

  heard
}

// Each remark has to make sense when it's said, and to leave somebody eating.
pub fn expect_sense(heard: Talk) {
  var so_far = Talk.new(heard.orders.size)
  for remark in heard.remarks {
    before = copy so_far.orders
    so_far.hear(remark)
    expect so_far.orders != before
    expect so_far.orders.any(order => order.dish is not none)

    // Only a copier's own dietary need takes an order past three changes.
    basis = if remark.request is :same_as(source, _) { source } else { remark.seat }
    if so_far.orders[remark.seat].changes.size > max(before[basis].changes.size, 3) {
      need = remark.request.dietary_need()
      own = so_far.remarks.filter(said => said.seat == remark.seat)
      expect remark.request is :same_as(_, _) and need is not none
      expect own.count(said => said.request.dietary_need() == need) > 1
    }

    match remark.request {
      :order(_, _) => {}
      :same_as(source, tweak) => {
        expect source != remark.seat and before[source].dish is not none
        expect (tweak is none) == (so_far.orders[remark.seat] == before[source])
      }
      :amend(_) | :switch_to(_) | :cancel => expect before[remark.seat].dish is not none
    }
  }
}

pub fn expect_full_talk(heard: Talk, seats: Size) {
  for seat in 0..seats { expect heard.remarks.any(remark => remark.seat == seat) }
  expect heard.remarks.size == seats + seats / 2 + 1
}

// The last remark has to be by a diner who has copied, or been copied.
pub fn expect_change_after_copy(heard: Talk) {
  last = heard.remarks.last() else panic("nobody spoke")
  expect heard.remarks[..heard.remarks.size - 1].any(remark => {
    remark.request is :same_as(source, _) and (last.seat == source or last.seat == remark.seat)
  })
}

pub fn expect_words_are_enough(guests: Party) {
  var pad = List.filled(guests.diners.size, Note {})
  for line in guests.lines { listen(edit pad, line.seat, line.nods_at, line.words) }
  expect ticket.orders(pad.map(note => note.line())) == guests.talk.orders
}
