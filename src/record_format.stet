// A record as bytes: a header, and then a line of JSON for each entry, oldest first.
import json
import ./record { Entry }

pub const header = "table-order record 1\n"
pub const newline = "\n"

pub fn line(entry: Entry) -> Text { json.encode(entry) + newline }

pub fn encode(entries: [Entry]) -> Text { header + entries.map(entry => line(entry)).join("") }

// Returns whether this is what's left of a record that was cut before the end of its header, even
// to nothing.
pub fn is_cut_in_header(found: [u8]) -> Bool {
  found.size < header.size and header.bytes.starts_with(found)
}

// Returns whether this could be what a cut or a crash left of the entry's line.
pub fn is_torn_line(text: [u8], entry: Entry) -> Bool {
  full = line(entry)
  if text.size > full.size { return false }
  for at, byte in text {
    if byte != 0 and byte != full[at] { return false }
  }

  true
}

fn entry_in(text: [u8]) -> Entry? {
  json.decode_saved<Entry>(text) catch _ { return none }
}

// The bytes in a line for the largest table, with every value at its widest.
const longest_line = 617

// `end` is where the last entry ends, with its newline if it has one. `left_out` is what follows.
pub data Contents { entries: List<Entry>, end: Size, left_out: List<u8> = [] }

// Returns none if these bytes aren't a record. Lines are saved one at a time, so only the last can
// be unfinished, and then it's left out. Any other damage is refused, so that no save erases it.
pub fn parse(saved: [u8]) -> Contents? {
  // Every byte is accounted for, and no more than a line's worth is left out.
  claim if result is some(contents) {
    contents.end + contents.left_out.size == saved.size and contents.left_out.size <= 617
  }

  if saved.is_empty() { return Contents { entries: [], end: 0 } }
  if saved.starts_with(header) { parse_from(saved, header.size) } else { none }
}

// Parses the rest of a record, from the start of a line. The entries before that aren't listed.
pub fn parse_from(saved: [u8], start: Size) -> Contents? {
  claim if result is some(contents) {
    contents.end + contents.left_out.size == saved.size and contents.left_out.size <= 617
  }

  var rest = saved[start..], entries = List<Entry>()
  while rest.cut('\n') is (text, some(later)) {
    // A kill leaves a line without its end. A power cut can also leave zeros in it.
    if later.is_empty() and text.has(0) { break }
    entries.push(try entry_in(text))
    rest = later
  }

  // An editor can leave off the last newline, and a power cut can leave a zero in its place.
  last = rest.cut(0).0
  if entry_in(last) is some(entry) {
    entries.push(entry)
    rest = rest[last.size..]
  }

  if rest.size > longest_line { return none }
  Contents { entries, end: saved.size - rest.size, left_out: rest }
}
