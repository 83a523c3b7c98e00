// A server with a perfect memory, who knows only the English that's spoken and the printed menu. It
// uses none of the program's code, so it shows that the words are enough to write the ticket.

const dishes: List<(Text, Text)> = [
  ("the ramen", "RA"),
  ("the udon", "UD"),
  ("the soba", "SO"),
  ("the pho", "PH"),
  ("the laksa", "LA"),
  ("the chow mein", "CM"),
]

// Each code, with the words that ask for it and the words that take it back.
const changes: List<(Text, Text, Text)> = [
  ("NP", "without peanuts", "peanuts are fine"),
  ("NS", "without shellfish", "shellfish is fine"),
  ("GF", "gluten-free", "gluten is fine"),
  ("VG", "vegetarian", "meat is fine"),
  ("XC", "with extra chili", "skip the extra chili"),
  ("XE", "with extra egg", "skip the extra egg"),
  ("XN", "with extra noodles", "skip the extra noodles"),
  ("NG", "without garlic", "leave the garlic in"),
]

pub data Note { dish: Text = "", codes: List<Text> = [] }

pub fn Note.line(self) -> Text { @codes.join(" ") + " " + @dish }

// `pad` has a note for each seat, and `nods_at` is the seat that the speaker nods at.
pub fn listen(edit pad: List<Note>, seat: Size, nods_at: Size?, spoken: Str) {
  heard = spoken.lower_ascii()
  var note = copy pad[seat]
  if heard.contains("cancel mine") or heard.contains("scrap my whole order") { note = Note {} }
  if heard.contains("the same as") or heard.contains("is having") {
    note = pad[nods_at else panic("it isn't clear who is meant by: {spoken}")]
  }

  for (words, code) in dishes {
    if heard.contains(words) { note.dish = code }
  }

  for (code, asks, takes_back) in changes {
    if heard.contains(asks) { note.codes.push(code) }
    if heard.contains(takes_back) { note.codes.retain(other => other != code) }
  }

  pad[seat] = note
}
