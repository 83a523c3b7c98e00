// What a record says about the trainee. All of it comes from the entries, oldest first, so it
// can't matter which run added them.
import time { Date }
import ./record { Entry, Heard }
import ./talk { Kind }

const recent_tickets = 20
const fewest_heard = 3

// How many remarks of one kind were lost, of those that were heard.
data Share { lost: Size, heard: Size }

fn share_lately(entries: [Entry], kind: Kind) -> Share {
  spec recent = entries[max(entries.size - 20, 0)..]
  claim result.heard == recent.sum(entry => entry.remarks.count(heard => heard.kind == kind))
  claim result.lost
    == recent.sum(entry => entry.remarks.count(heard => heard.kind == kind and heard.is_lost))

  var share = Share { lost: 0, heard: 0 }
  for entry in entries.last_items(recent_tickets) {
    share.heard += entry.remarks.count(heard => heard.kind == kind)
    share.lost += entry.remarks.count(heard => heard.kind == kind and heard.is_lost)
  }

  share
}

spec fn may_be_weak(share: Share) -> Bool { share.heard >= 3 and share.lost >= 1 }

// Whether `kind` has the higher share, or the same share and is listed no later.
spec fn outranks(kind: Kind, share: Share, other_kind: Kind, other: Share) -> Bool {
  share.lost * other.heard > other.lost * share.heard
    or (share.lost * other.heard == other.lost * share.heard and Int(kind) <= Int(other_kind))
}

pub fn weak_spot(entries: [Entry]) -> Kind? {
  claim (result is none) == every kind: Kind { not may_be_weak(share_lately(entries, kind)) }

  claim if result is some(weak) {
    worst = share_lately(entries, weak)
    may_be_weak(worst) and every kind: Kind {
      other = share_lately(entries, kind)
      if may_be_weak(other) { outranks(weak, worst, kind, other) }
    }
  }

  // Nobody is drilled on a kind of remark that they haven't lost lately.
  claim if result is some(weak) {
    any entry in entries[max(entries.size - 20, 0)..] {
      entry.remarks.has(Heard { kind: weak, is_lost: true })
    }
  }

  var weakest: Kind? = none, worst = Share { lost: 0, heard: 1 }
  for at, kind in Kind.all {
    invariant if weakest is some(weak) {
      Int(weak) < at and worst == share_lately(entries, weak) and may_be_weak(worst)
    } else {
      worst == Share { lost: 0, heard: 1 }
    }

    invariant every done: Kind {
      if Int(done) < at and may_be_weak(share_lately(entries, done)) {
        weakest is some(weak) and outranks(weak, worst, done, share_lately(entries, done))
      }
    }

    share = share_lately(entries, kind)
    if share.heard >= fewest_heard and share.lost * worst.heard > worst.lost * share.heard {
      (weakest, worst) = (kind, share)
    }
  }

  weakest
}

// Returns the lines of the Progress page, which are also the trainer's report.
pub fn lines(entries: [Entry]) -> List<Text> {
  if entries.is_empty() { return ["No tickets yet."] }

  var found: List<Text> = [
    "Dietary requests missed: {dietary_missed(entries)}",
    "Perfect tickets: {perfect_of_all(entries)}",
    "Remarks lost lately:",
  ]

  for kind in Kind.all {
    share = share_lately(entries, kind)
    found.push("  {kind.plural} {share.lost} of {share.heard}")
  }

  found.push("Weak spot: {weak_spot(entries)?.plural else "none"}")

  // A clock can be put back, so the entries may not be in order of date.
  days = entries.group_by(entry => entry.date)
  for date in reverse days.keys().sorted() { found.push(day_line(date, days[date])) }
  found
}

fn day_line(date: Date, entries: [Entry]) -> Text {
  sizes = entries.filter(entry => entry.is_perfect).map(entry => entry.seats)
  largest = if sizes.max() is some(seats) { "{seats}" } else { "none" }
  "{date}: dietary missed {dietary_missed(entries)}, perfect {perfect_of_all(entries)}, "
    + "largest perfect table {largest}"
}

fn dietary_missed(entries: [Entry]) -> Int { entries.sum(entry => Int(entry.dietary_missed)) }

fn perfect_of_all(entries: [Entry]) -> Text {
  "{entries.count(entry => entry.is_perfect)} of {entries.size}"
}
