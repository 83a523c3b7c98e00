// What a trainee's record keeps of each ticket.
import json { Json }
import time { Date }
import ./difficulty { TableSize }
import ./marking { Mistake }
import ./replay
import ./talk { Kind, Remark }

pub data Heard { kind: Kind, is_lost: Bool }

pub data Entry {
  // The local date on which the ticket was marked.
  date: Date,
  seats: TableSize,
  next_size: TableSize,
  is_perfect: Bool,
  dietary_missed: u8,
  remarks: List<Heard>,
}

Entry is Json { is_saved = true }

pub fn Entry.of(date: Date, seats: TableSize, remarks: [Remark], mistakes: [Mistake]) -> Entry {
  claim result.date == date and result.seats == seats
  claim result.next_size == difficulty.next_size(seats, mistakes)
  claim result.is_perfect == mistakes.is_empty()
  claim result.dietary_missed == mistakes.count(mistake => mistake.is_missed_dietary())

  // Each remark is kept once, and is lost if it's the last in some mistake's replay.
  claim result.remarks.size == remarks.size
  claim every at, heard in result.remarks {
    heard.kind == remarks[at].request.kind()
      and heard.is_lost == any mistake in mistakes { replay.trail(remarks, mistake).last() == at }
  }

  Entry {
    date,
    seats,
    next_size: difficulty.next_size(seats, mistakes),
    is_perfect: mistakes.is_empty(),
    dietary_missed: u8(mistakes.count(mistake => mistake.is_missed_dietary())),
    remarks: List.filled_by(remarks.size, at => Heard {
      kind: remarks[at].request.kind(),
      is_lost: mistakes.any(mistake => replay.trail(remarks, mistake).last() == at),
    }),
  }
}
