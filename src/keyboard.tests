// What the tests type, as a terminal sends it.

pub const up = "\x1b[A"
pub const down = "\x1b[B"
pub const right = "\x1b[C"
pub const left = "\x1b[D"
pub const home = "\x1b[H"
pub const end = "\x1b[F"
pub const page_up = "\x1b[5~"
pub const page_down = "\x1b[6~"
pub const backspace = "\x7f"
pub const delete = "\x1b[3~"
pub const clear_line = "\x15"
pub const escape = "\x1b"
pub const ctrl_c = "\x03"
pub const wheel_down = "\x1b[<65;5;5M"

pub fn paste(text: Str) -> Text { "\x1b[200~{text}\x1b[201~" }

// Goes to a table of this size, and past all of its talk. Space goes there from the welcome, and
// "n" or "p" from a review.
pub fn to_ticket(seats: Size, key: Str = " ") -> Text { key + " ".repeat(seats + seats / 2 + 1) }

pub fn send_blank(seats: Size) -> Text { "\r".repeat(seats + 1) }

// These play seed 3's first two tables. The first ticket is perfect. The second loses two
// amendments, one of them dietary, and makes them the weak spot.
pub const first_table = to_ticket(3) + "cm np xe ng\rso vg\rph np xe xn\r\r"
pub const second_table = to_ticket(4, "n") + "cm gf\rph xc\rso vg xc\rcm xc\r\r"

// Plays a table, and sends its ticket blank.
pub fn blank_table(seats: Size, key: Str = " ") -> Text {
  to_ticket(seats, key) + send_blank(seats)
}

// The steps of generated tests. One set wanders through all of the screens, and the other moves
// about a ticket and changes how many rows it has.
pub table Key  | bytes: Str            | wanders: Bool | scrolls: Bool {
  space        | " "                   | true          | false
  rest_of_talk | to_ticket(8)          | true          | false
  send         | send_blank(8)         | true          | false
  dish         | "ra "                 | true          | false
  change       | "np "                 | true          | false
  accent       | "é"                   | true          | false
  digit        | "4"                   | true          | false
  ditto        | "="                   | true          | false
  seat         | "2"                   | true          | false
  removal      | "-"                   | true          | false
  right        | right                 | true          | false
  left         | left                  | true          | false
  next         | "n"                   | true          | false
  practice     | "p"                   | true          | false
  enter        | "\r"                  | true          | true
  tab          | "\t"                  | true          | true
  up           | up                    | true          | true
  down         | down                  | true          | true
  backspace    | backspace             | true          | true
  page_down    | page_down             | true          | true
  page_up      | page_up               | false         | true
  back_tab     | "\x1b[Z"              | false         | true
  first_seat   | "1"                   | false         | true
  middle_seat  | "5"                   | false         | true
  last_seat    | "8"                   | false         | true
  changes      | " ns gf vg xc xn"     | false         | true
  half_code    | " x"                  | false         | true
  long_slip    | paste("z".repeat(30)) | false         | true
  clear_line   | clear_line            | false         | true
}

pub type WanderingKey = Key where it.wanders
pub type ScrollingKey = Key where it.scrolls

pub fn Key.is_move(self) -> Bool {
  self is :enter | :tab | :back_tab | :up | :down | :first_seat | :middle_seat | :last_seat
}
