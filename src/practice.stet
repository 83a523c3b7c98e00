// Invents the talk for a table that drills one kind of remark.
import random
import ./difficulty { TableSize }
import ./script
import ./talk { Kind, Remark, Seat, Talk }

spec fn ends_on(remarks: [Remark], seat: Seat, kind: Kind) -> Bool {
  any at, remark in remarks {
    remark.seat == seat
      and remark.request.kind() == kind
      and every later in at + 1..remarks.size { remarks[later].seat != seat }
  }
}

// Whether at least half of the diners have this kind as their own last remark. Half is rounded up,
// but down for cancellations.
pub spec fn drills(heard: Talk, kind: Kind) -> Bool {
  diners = range_list(0, heard.orders.size).count(seat => ends_on(heard.remarks, seat, kind))
  2 * diners >= heard.orders.size - (if kind is :cancellation { 1 } else { 0 })
}

// This draws ordinary talks until one suits, so a practice table can't break a rule that they keep.
// At worst, about one in a thousand does, which takes milliseconds.
pub fn invent(size: TableSize, kind: Kind, seed: u64) -> Talk {
  claim drills(result, kind)
  claim result.orders.size == size and result.is_complete()
  claim every count in 0..=result.remarks.size { script.meets_needs(result.remarks[..count]) }

  needed = if kind is :cancellation { size / 2 } else { size.ceil_div(2) }
  var rng = random.new(seed)
  loop {
    heard = script.invent(size, rng.next())
    if diners_ending_on(heard, kind) >= needed { return heard }
  }
}

fn diners_ending_on(heard: Talk, kind: Kind) -> Int {
  claim result == range_list(0, heard.orders.size).count(seat => ends_on(heard.remarks, seat, kind))

  var diners = 0
  for seat in 0..heard.orders.size {
    last = heard.remarks.last_where(remark => remark.seat == seat) else continue
    if last.request.kind() == kind { diners += 1 }
  }

  diners
}
