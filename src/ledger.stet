// What a drill has left in its record's file, and by that, whether a file is still its record.
import io
import ./record { Entry }
import ./record_format { Contents, newline }

// A ledger changes only when the file has been read, by `adopt`, or as it's added to, by
// `write_entry`.
pub type Ledger {
  // The file's bytes, as far as the end of the last entry that's safely on the disk.
  safe: List<u8> = [],
  // What may follow them, whole or in part: an unfinished end, or a write that failed.
  tail: List<u8> = [],
  // How many entries `safe` has.
  pub readonly saved: Size = 0,
  // How many entries have ever been in the file, even in part. No copy of it can have more.
  pub readonly written: Size = 0,
  // An unfinished end that was found in the file, if any.
  pub readonly left_out: List<u8> = [],
}

pub fn Ledger.new() -> Ledger { Ledger {} }

// What a file holds: the safe entries that weren't parsed again, if any, and the rest.
pub data Reading { skipped: Size = 0, rest: Contents }

pub fn Reading.count(self) -> Size { @skipped + @rest.entries.size }

// Starts over from the bytes that have been read from the file.
pub fn Ledger.adopt(edit self, take found: List<u8>, reading: Reading) {
  @tail = found.split_off(reading.rest.end)
  @safe = found
  @saved = reading.count()
  @written = max(@written, @saved)

  // A torn line in the place of a missing entry is no loss, since that entry will be written again.
  if @saved == @written and not @tail.is_empty() { @left_out = @tail }
}

pub fn Ledger.write_entry(edit self, edit log: io.Appender, entry: Entry) {
  claim if succeeds { @saved == old @saved + 1 }

  if not @safe.ends_with(newline) { @write_synced(edit log, newline) }
  @written = max(@written, @saved + 1)
  @write_synced(edit log, record_format.line(entry))
  @saved += 1
}

// Each step is synced by itself, so that a power cut can't mix it with the next.
fn Ledger.write_synced(edit self, edit log: io.Appender, text: Str) {
  has_tail = log.size > @safe.size
  log.cut_to(@safe.size)
  if has_tail { log.sync() }

  @tail = text.bytes
  log.add(text)
  log.sync()
  @safe.append(replace(edit @tail, []))
}

// Returns whether these are the very bytes that the drill left. If not, `identify` says what they
// are. A file that was emptied just as it was opened has no safe bytes, and never passes.
pub fn Ledger.is_as_left(self, found: [u8]) -> Bool {
  0 < @safe.size <= found.size
    and @tail.starts_with(found[@safe.size..])
    and found.starts_with(@safe)
}

// What's in the record's place.
pub type Identity =
  // The record, an older copy of it, or one that's cut short.
  | mine(Reading)
  // The record was removed, emptied or cut inside its header, so there's nothing to add lines to.
  | mine_without_header
  // Every entry is there, and another program has put more after them.
  | mine_and_more
  | something_else

// This alone decides whether a file is the record of `entries`, which may not all be saved yet.
pub fn Ledger.identify(self, found: [u8], entries: [Entry]) -> Identity {
  require @written <= entries.size
  claim if result is :mine(Reading { skipped, rest }) {
    rest.entries == entries[skipped..@written].first_items(rest.entries.size)
  }

  // Only the very bytes that are known to be safe go unchecked.
  claim if result is :mine(Reading { skipped, .. }) and skipped > 0 {
    skipped == @saved and found.starts_with(@safe)
  }

  if record_format.is_cut_in_header(found) { return :mine_without_header }
  has_safe = found.starts_with(@safe)
  if @parse(found, has_safe) is some(reading) {
    (parsed, own) = (reading.rest.entries[..], entries[reading.skipped..@written])
    if parsed == own.first_items(parsed.size) and @accepts_end(found, reading, entries) {
      return :mine(reading)
    }

    if @written == entries.size and parsed.first_items(own.size) == own { return :mine_and_more }
  }

  // What was added needn't be entries.
  if @saved == entries.size and has_safe { :mine_and_more } else { :something_else }
}

// A long record is slow to parse, so this skips the safe lines if they're all there.
fn Ledger.parse(self, found: [u8], has_safe: Bool) -> Reading? {
  if @safe.ends_with(newline) and has_safe {
    Reading { skipped: @saved, rest: try record_format.parse_from(found, @safe.size) }
  } else {
    Reading { rest: try record_format.parse(found) }
  }
}

// Another trainee's record may differ from this one only in its unfinished end.
fn Ledger.accepts_end(self, found: [u8], reading: Reading, entries: [Entry]) -> Bool {
  end = reading.rest.left_out
  if end.is_empty() { return true }

  was_there = @left_out.starts_with(end) or @safe.starts_with(found) or @is_as_left(found)
  if was_there { return true }

  match entries[..@written].get(reading.count()) {
    some(missing) => record_format.is_torn_line(end, missing)
    // It's in no entry's place, so the entries before it show whose file this is. If there are
    // none, it could be another trainee's first.
    none => reading.count() > 0
  }
}
