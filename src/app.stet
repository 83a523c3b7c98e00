// Where the trainee is in the drill. This module knows nothing about the screen.
import random { Rng }
import ./difficulty { TableSize }
import ./marking { Mistake, Score }
import ./menu { Order }
import ./party { Party }
import ./ticket { Draft }

pub type Stage =
  | welcome
  // Holds the position of the remark that's being said.
  | listening(Size)
  | writing(Draft)
  | reviewing(Review)

pub table Page | title: Str {
  mistakes     | "Mistakes"
  ticket       | "Ticket"
  whole_talk   | "Whole talk"
}

pub data Review {
  typed: List<Order>,
  mistakes: List<Mistake>,
  score: Score,
  next_size: TableSize,
  page: Page = :mistakes,
  // The mistake that's being replayed.
  selected: Size = 0,
}

// The sum of the tickets that have been sent.
pub data Shift {
  tickets: Int = 0,
  perfect: Int = 0,
  dietary_missed: Int = 0,
  score: Score = Score {},
}

fn Shift.add(edit self, mistakes: [Mistake], score: Score) {
  @tickets += 1
  if mistakes.is_empty() { @perfect += 1 }
  @dietary_missed += mistakes.count(mistake => mistake.is_missed_dietary())
  @score.dishes.add(score.dishes)
  @score.changes.add(score.changes)
}

pub data App {
  rng: Rng,
  party: Party,
  table_number: Int = 1,
  stage: Stage = :welcome,
  shift: Shift = Shift {},
}

pub fn App.new(size: TableSize, seed: u64) -> App {
  var rng = random.new(seed)
  first = Party.invent(size, edit rng)
  App { rng, party: first }
}

// The talk only goes forward, as it does at a real table.
pub fn App.hear_next(edit self) {
  match @stage {
    :welcome => @stage = :listening(0)
    :listening(at) if at + 1 < @party.lines.size => @stage = :listening(at + 1)
    :listening(_) => @stage = :writing(Draft.blank(@party.diners.size))
    :writing(_) | :reviewing(_) => {}
  }
}

// A ticket with a slip in it stays with the trainee, and isn't marked.
pub fn App.send_ticket(edit self) {
  :writing(draft) = edit @stage else return
  typed = draft.orders() catch _ {
    draft.was_refused = true
    return
  }

  mistakes = marking.mistakes(@party.talk.orders, typed)
  score = marking.score(@party.talk.orders, typed)
  @shift.add(mistakes, score)

  next_size = difficulty.next_size(@party.diners.size, mistakes)
  page: Page = if mistakes.is_empty() { :ticket } else { :mistakes }
  @stage = :reviewing(Review { typed, mistakes, score, next_size, page })
}

pub fn App.next_table(edit self) {
  :reviewing(review) = @stage else return
  @party = Party.invent(review.next_size, edit @rng)
  @table_number += 1
  @stage = :listening(0)
}
