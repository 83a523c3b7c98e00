// Follows the trainee's typing on a ticket. What the lines mean is in ticket.stet.
import ./talk { Seat }
import ./ticket { separators }

// A ticket that's being typed, with a line for each seat.
pub data Draft {
  lines: List<Text>,
  // The seat that last stopped the ticket, and its line as it was then.
  refused: (Seat, Text)? = none,
  // The seat that was last typed on, and the place in its line where that ended.
  last_edit: (Seat, Size)? = none,
}

pub fn Draft.blank(seats: Size) -> Draft { Draft { lines: List.filled(seats, Text()) } }

pub fn Draft.set_line(edit self, seat: Seat, take line: Text) {
  @last_edit = (seat, end_of_edit(@lines[seat], line))
  @lines[seat] = line
}

pub fn Draft.refuse(edit self) {
  @refused = ticket.first_slip(@lines).map(seat => (seat, @lines[seat]))
}

// Returns the seat that stopped the ticket, while its line is as it was. A circle of dittos can
// also be mended on another line.
pub fn Draft.refused_seat(self) -> Seat? {
  (seat, line) = try @refused
  if @lines[seat] == line and ticket.has_slip(@lines, seat) { seat } else { none }
}

// A code that's half typed on the `current` seat isn't a slip yet, unless it has stopped the
// ticket.
pub fn Draft.lines_to_read_back(self, current: Seat?) -> List<Text> {
  var lines = @lines
  if current is some(seat) and @refused_seat() != seat {
    lines[seat] = without_half_codes(@lines[seat], @guess_cursor(seat))
  }

  lines
}

// An input doesn't say where its cursor is. It starts at the end, and follows each edit.
fn Draft.guess_cursor(self, seat: Seat) -> Size {
  if @last_edit is some((edited, at)) and edited == seat { at } else { @lines[seat].size }
}

// Leaves out a last code that has only one letter, and a ditto or a "-" code that's half typed at
// the cursor.
fn without_half_codes(line: Str, cursor: Size) -> Text {
  typed = line.split_in(separators).list()
  kept = if typed.last()?.size == 1 { line[..line.size - 1] } else { line }

  at = line.first_bytes(cursor).bytes.count(byte => separators.has(byte))
  is_half_ditto = typed[at] == "="
  is_half_removal = typed[at].starts_with("-") and typed[at].size <= 2
  if not is_half_ditto and not is_half_removal { return kept }

  var words = kept.split_in(separators).list()
  words[at] = ""

  // The "-" codes are about to get their ditto.
  if is_half_ditto and line.count("=") == 1 { words.retain(word => not word.starts_with("-")) }
  words.join(" ")
}

// Returns the position in `after` at which the edit that made it from `before` ended.
fn end_of_edit(before: Str, after: Str) -> Size {
  var same: Size = 0
  while same < min(before.size, after.size) and before[same] == after[same] { same += 1 }
  same + max(after.size - before.size, 0)
}

// The screen sees typing twice: as a key on its way to a line, and as the line that came of it.
pub type Input = key(Char) | edited(Str)

// A digit right after "=" belongs to the ditto, and any other jumps to a seat. Returns that seat's
// number, and then the line has to stay as it was.
pub fn jump_number(line: Str, input: Input) -> Int? {
  has_ditto = line.contains("=")
  match input {
    :key(typed) if not has_ditto => Int(try typed.to_digit(10))
    // On a line with a ditto it depends on the cursor, and only the edit shows where that was.
    :edited(after) if has_ditto and after.size == line.size + 1 => {
      at = end_of_edit(line, after) - 1
      if after.get(at - 1) == '=' { none } else { Int(try after[at].to_digit(10)) }
    }
    :key(_) | :edited(_) => none
  }
}
