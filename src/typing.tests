// Puts a space in front of the line, so that the cursor can be in none of its codes.
fn away_from_cursor(line: Str) -> Text { without_half_codes(" " + line, 0)[1..] }

expect away_from_cursor("RA N") == "RA "
expect away_from_cursor("RA NP") == "RA NP"
expect away_from_cursor("R ") == "R "
expect away_from_cursor("") == ""

test "a line that's being typed is only ever cut short" (line: Text) {
  expect line.starts_with(away_from_cursor(line))
}

test "a line with no = or - is read back the same, wherever it was last typed in" (
  line: Text,
  cursor: Size,
) {
  plain = line.replace("=", "").replace("-", "")
  expect without_half_codes(plain, cursor) == away_from_cursor(plain)
}

test "a circle that's mended on another line no longer stops the ticket" {
  var draft = Draft { lines: ["=2", "=1"] }
  draft.refuse()
  expect draft.refused_seat() == 0
  draft.lines[1] = "ra"
  expect draft.refused_seat() is none
}

test jump_number {
  "ra", :key('2')          => 2
  "ra", :key('x')          => none
  "=", :key('1')           => none
  "ra", :edited("ra2")     => none
  "=", :edited("=1")       => none
  "= ph", :edited("=1 ph") => none
  "=1", :edited("=21")     => none
  "=1", :edited("=1 ")     => none
  "=1", :edited("=1")      => none
  "=1 2", :edited("=12")   => none
  "=1", :edited("=11")     => 1
  "=1", :edited("=12")     => 2
  "= ", :edited("= 3")     => 3
  "=", :edited("4=")       => 4
  "=1 é", :edited("=1 é0") => 0
}
