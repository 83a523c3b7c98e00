// How large the next table is.
import ./marking { Mistake }

// It takes two diners to copy an order, and eight fit around the table on an 80-column screen.
pub const fewest_seats = 2
pub const most_seats = 8

pub type TableSize = Int where fewest_seats <= it <= most_seats

pub type Verdict = perfect | one_seat_wrong | several_seats_wrong | dietary_missed

pub fn verdict(mistakes: [Mistake]) -> Verdict {
  // This is the review's first line, so nothing may take the place of a missed dietary request.
  claim (result is :dietary_missed) == any mistake in mistakes { mistake.is_missed_dietary() }
  claim (result is :perfect) == mistakes.is_empty()

  first = mistakes.first() else return :perfect
  if mistakes.any(mistake => mistake.is_missed_dietary()) { return :dietary_missed }
  if mistakes.all(mistake => mistake.seat == first.seat) { return :one_seat_wrong }
  :several_seats_wrong
}

pub fn next_size(size: TableSize, mistakes: [Mistake]) -> TableSize {
  claim never panics
  claim size - 1 <= result <= size + 1
  claim (result > size) == (mistakes.is_empty() and size < 8)
  claim (result < size)
    == (size > 2 and any a in mistakes {
      a.is_missed_dietary() or any b in mistakes { a.seat != b.seat }
    })

  match verdict(mistakes) {
    :perfect => min(size + 1, most_seats)
    :one_seat_wrong => size
    :several_seats_wrong | :dietary_missed => max(size - 1, fewest_seats)
  }
}
