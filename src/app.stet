// Where the trainee is in the drill. This module knows nothing about the screen.
import random { Rng }
import ./difficulty { TableSize }
import ./party { Party }

pub type Stage =
  | welcome
  // Holds the position of the remark that's being said.
  | listening(Size)
  | writing

pub data App { rng: Rng, party: Party, table_number: Int = 1, stage: Stage = :welcome }

pub fn App.new(size: TableSize, seed: u64) -> App {
  var rng = random.new(seed)
  first = Party.invent(size, edit rng)
  App { rng, party: first }
}

// The talk only goes forward, as it does at a real table.
pub fn App.hear_next(edit self) {
  match @stage {
    :welcome => @stage = :listening(0)
    :listening(at) if at + 1 < @party.lines.size => @stage = :listening(at + 1)
    :listening(_) => @stage = :writing
    :writing => {}
  }
}
