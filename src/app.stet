// Where the trainee is in the drill. This module knows nothing about the screen.
import random { Rng }
import time { Date }
import ./difficulty { TableSize }
import ./marking { Mistake, Score }
import ./menu { Order }
import ./party { Party }
import ./practice
import ./progress
import ./record { Entry }
import ./talk { Kind }
import ./ticket
import ./typing { Draft }

pub type Stage =
  | welcome
  // Holds the position of the remark that's being said.
  | listening(Size)
  | writing(Draft)
  | reviewing(Review)

pub table Page | title: Str {
  mistakes     | "Mistakes"
  ticket       | "Ticket"
  whole_talk   | "Talk"
  progress     | "Progress"
}

// A screen can turn the pages, but can't change the marks.
pub type Review {
  pub readonly typed: List<Order>,
  pub readonly mistakes: List<Mistake>,
  pub readonly score: Score,
  pub readonly next_size: TableSize,
  pub page: Page = :mistakes,
  // The mistake that's being replayed.
  pub selected: Size = 0,
  pub has_save_failed: Bool = false,
}

// The sum of the tickets that have been sent.
pub data Shift {
  tickets: Int = 0,
  perfect: Int = 0,
  dietary_missed: Int = 0,
  score: Score = Score {},
}

spec fn is_sum(before: Shift, review: Review, after: Shift) -> Bool {
  after.tickets == before.tickets + 1
    and after.perfect == before.perfect + (if review.mistakes.is_empty() { 1 } else { 0 })
    and after.dietary_missed
      == before.dietary_missed + review.mistakes.count(mistake => mistake.is_missed_dietary())
    and after.score.dishes.right == before.score.dishes.right + review.score.dishes.right
    and after.score.dishes.total == before.score.dishes.total + review.score.dishes.total
    and after.score.changes.right == before.score.changes.right + review.score.changes.right
    and after.score.changes.total == before.score.changes.total + review.score.changes.total
}

fn Shift.add(edit self, mistakes: [Mistake], score: Score) {
  @tickets += 1
  if mistakes.is_empty() { @perfect += 1 }
  @dietary_missed += mistakes.count(mistake => mistake.is_missed_dietary())
  @score.dishes.add(score.dishes)
  @score.changes.add(score.changes)
}

// Only this module can change the table, the totals or the record.
pub type App {
  rng: Rng,
  pub readonly party: Party,
  pub readonly table_number: Int = 1,
  pub stage: Stage = :welcome,
  pub readonly shift: Shift = Shift {},
  // Every ticket that has been marked, oldest first.
  pub readonly record: List<Entry> = [],
}

const usual_first_size = 3

// `earlier` is the record so far. Unless `seats` is given, the drill goes on from its last review.
pub fn App.new(seats: TableSize?, seed: u64, take earlier: List<Entry> = []) -> App {
  claim result.party.diners.size == (seats else (earlier.last()?.next_size else 3))
  claim result.record == earlier and result.shift == Shift {}

  size = seats else (earlier.last()?.next_size else usual_first_size)
  var rng = random.new(seed)
  first = Party.invent(size, edit rng)
  App { ..App.starting_with(first, rng), record: earlier }
}

pub fn App.starting_with(take first: Party, take rng: Rng) -> App { App { rng, party: first } }

// The talk only goes forward, as it does at a real table.
pub fn App.hear_next(edit self) {
  claim identical(self, App { ..old self, stage: @stage })

  // No remark is skipped, and the ticket starts blank.
  claim match old @stage {
    :welcome => @stage is :listening(0)
    :listening(at) if at + 1 < @party.talk.remarks.size =>
      @stage is :listening(next) and next == at + 1
    :listening(_) => @stage is :writing(draft)
      and draft.lines.size == @party.diners.size
      and every line in draft.lines { line == "" }
    :writing(_) | :reviewing(_) => identical(@stage, old @stage)
  }

  match @stage {
    :welcome => @stage = :listening(0)
    :listening(at) if at + 1 < @party.lines.size => @stage = :listening(at + 1)
    :listening(_) => @stage = :writing(Draft.blank(@party.diners.size))
    :writing(_) | :reviewing(_) => {}
  }
}

// A ticket with a slip in it stays with the trainee, and isn't marked.
pub fn App.send_ticket(edit self, today: Date) {
  claim identical(self, App { ..old self, stage: @stage, shift: @shift, record: @record })
  claim if old @stage is not :writing(_) { identical(self, old self) }

  // What was typed is marked against this table's orders, and those marks size the next table.
  claim if old @stage is :writing(draft) and ticket.orders(draft.lines) returns sent {
    @stage is :reviewing(review)
      and review.typed == sent
      and review.mistakes == marking.mistakes(@party.talk.orders, sent)
      and review.score == marking.score(@party.talk.orders, sent)
      and review.next_size == difficulty.next_size(@party.diners.size, review.mistakes)
  }

  // The review opens on the first mistake, so a missed dietary request is what's seen first.
  claim if old @stage is :writing(_) and @stage is :reviewing(review) {
    review.selected == 0 and (review.mistakes.is_empty() or review.page is :mistakes)
  }

  // The ticket is added to the shift's totals, once.
  claim if old @stage is :writing(_) and @stage is :reviewing(review) {
    is_sum(old @shift, review, @shift)
  }

  // It's added to the end of the record, once, and nothing else is.
  claim if old @stage is :writing(_) and @stage is :reviewing(review) {
    @record
      == old @record + [Entry.of(today, @party.diners.size, @party.talk.remarks, review.mistakes)]
  } else {
    @record == old @record
  }

  // A slip costs nothing, and loses nothing that was typed.
  claim if old @stage is :writing(draft) and ticket.orders(draft.lines) fails {
    @stage is :writing(kept) and kept.lines == draft.lines and @shift == old @shift
  }

  // The table never grows unless every seat got just what it wanted.
  claim if old @stage is :writing(_)
      and @stage is :reviewing(review)
      and review.next_size > @party.diners.size {
    review.typed == @party.talk.orders
  }

  :writing(draft) = edit @stage else return
  typed = ticket.orders(draft.lines) catch _ {
    draft.refuse()
    return
  }

  mistakes = marking.mistakes(@party.talk.orders, typed)
  score = marking.score(@party.talk.orders, typed)
  @shift.add(mistakes, score)
  @record.push(Entry.of(today, @party.diners.size, @party.talk.remarks, mistakes))

  next_size = difficulty.next_size(@party.diners.size, mistakes)
  page: Page = if mistakes.is_empty() { :ticket } else { :mistakes }
  @stage = :reviewing(Review { typed, mistakes, score, next_size, page })
}

pub fn App.next_table(edit self) {
  claim @record == old @record

  // The next table has the size that the review gave, and is heard from its first remark.
  claim if old @stage is :reviewing(review) {
    @party.diners.size == review.next_size and @stage is :listening(0) and @shift == old @shift
  } else {
    identical(self, old self)
  }

  :reviewing(review) = @stage else return
  @seat(review.next_size, drilling: none)
}

// Brings the next table as a practice table, if there's a weak spot.
pub fn App.practice_table(edit self) {
  claim @record == old @record
  claim if old @stage is :reviewing(review) and progress.weak_spot(old @record) is some(kind) {
    practice.drills(@party.talk, kind)
      and @party.diners.size == review.next_size
      and @stage is :listening(0)
      and @shift == old @shift
  } else {
    identical(self, old self)
  }

  :reviewing(review) = @stage else return
  kind = progress.weak_spot(@record) else return
  @seat(review.next_size, drilling: kind)
}

fn App.seat(edit self, size: TableSize, drilling: Kind?) {
  @party = Party.invent(size, edit @rng, drilling)
  @table_number += 1
  @stage = :listening(0)
}
