// A record as bytes: a header, and then a line of JSON for each entry, oldest first.
import json
import ./record { Entry }

pub const header = "table-order record 1\n"

pub fn line(entry: Entry) -> Text { json.encode(entry) + "\n" }

// The bytes in a line for the largest table, with every value at its widest.
const longest_line = 617

// `end` is where the last whole line ends, and `left_out` is the unfinished one after it, if any.
pub data Contents { entries: List<Entry>, end: Size, left_out: List<u8> = [] }

// Returns none if these bytes aren't a record. Lines are saved one at a time, so only the last can
// be unfinished, and then it's left out. Any other damage is refused, so that no save erases it.
pub fn parse(saved: [u8]) -> Contents? {
  // Every byte is accounted for, and no more than a line's worth is left out.
  claim if result is some(contents) {
    contents.end + contents.left_out.size == saved.size and contents.left_out.size <= 617
  }

  if saved.is_empty() { return Contents { entries: [], end: 0 } }
  var rest = try saved.strip_prefix(header), entries = List<Entry>()
  while rest.cut('\n') is (text, some(later)) {
    // A kill leaves a line without its end. A power cut can also leave zeros in it.
    if later.is_empty() and text.has(0) { break }
    entries.push(json.decode_saved<Entry>(text) catch _ { return none })
    rest = later
  }

  if rest.size > longest_line { return none }
  Contents { entries, end: saved.size - rest.size, left_out: rest }
}
