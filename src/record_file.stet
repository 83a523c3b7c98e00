// The file that keeps a record from run to run.
import file_details
import io
import ./record { Entry }
import ./record_format { Contents }

pub data NotARecord {}

// Something else has taken the place of a record that's in use.
pub data Replaced {}

fn contents_of(found: [u8]) -> Contents { record_format.parse(found) else fail NotARecord {} }

fn bytes_at(path: Path) -> List<u8> { file_details.open_regular_file(path).read_all() }

// Reads a record without its lock, which a drill may hold.
pub fn read(path: Path) -> Contents { contents_of(bytes_at(path)) }

// A record that this drill has to itself. The lock is on the file, so it holds by any of its names,
// and ends however the program does.
pub unique type RecordFile {
  path: Path,
  // This is none if the file was replaced or removed, and hasn't been opened again.
  log: io.Appender?,
  // What the file should hold. After a failed save, it may stop anywhere from `end` on.
  expected: List<u8>,
  // How many entries are safely in the file, and where they end.
  pub readonly saved: Size,
  end: Size,
  // How many entries have ever been in it, even in part. No copy of it can have more.
  written: Size,
  // An unfinished end that was found in the file, if any.
  pub readonly left_out: List<u8>,
}

pub fn open(path: Path) -> (RecordFile, List<Entry>) {
  var log = io.open_appender(path, wait: 0s)
  if log.size == 0 { log = start(path, []) }
  found = log.file.read_all()
  Contents { entries, end, left_out } = contents_of(found)

  // A run that was killed may have left a line that isn't on the disk yet.
  log.sync()
  saved = entries.size
  (RecordFile { path, log, expected: found, saved, end, written: saved, left_out }, entries)
}

// A save leaves the whole record or none of it. It makes a new file, which needs its own lock.
fn start(path: Path, entries: [Entry]) -> io.Appender {
  io.save(path, record_format.encode(entries))
  io.open_appender(path, wait: 0s)
}

// Adds the entries that the file lacks. `entries` is the whole record, so after a failure, the next
// call makes up for it.
pub fn RecordFile.save(edit self, entries: [Entry]) {
  require @written <= entries.size
  claim if succeeds { @saved == entries.size }

  @append(entries) catch io.Error { reason: :changed, .. } {
    @reopen(entries[..@written])
    @append(entries)
  }
}

// Saves for the last time. A file that has every entry is left alone, whatever comes after them,
// and even if another drill has it.
pub fn RecordFile.finish(edit self, entries: [Entry]) {
  @fail_if_changed() catch io.Error { reason: :changed, .. } {
    if @is_all_in(look_at(@path), entries) { return }
  }

  @save(entries)
}

fn RecordFile.is_all_in(self, found: [u8], entries: [Entry]) -> Bool {
  if found.is_empty() or @written < entries.size { return false }
  if @saved == entries.size and found.starts_with(@expected[..@end]) { return true }
  contents = record_format.parse(found) else return false
  contents.entries.first_items(entries.size) == entries
}

fn RecordFile.append(edit self, entries: [Entry]) {
  @fail_if_changed()
  for entry in entries[@saved..] {
    if not @expected[..@end].ends_with(record_format.newline) { @add(record_format.newline) }
    @written = max(@written, @saved + 1)
    @add(record_format.line(entry))
    @saved += 1
  }

  // It may have been written over while a sync was waiting for the disk.
  @fail_if_changed()
}

// Each step is synced by itself, so that a power cut can't mix it with the next.
fn RecordFile.add(edit self, text: Str) {
  edit log = @log else fail io.error(@path, :changed)

  // A crash or a failed save may have left part of a line.
  has_torn_end = log.size > @end
  log.cut_to(@end)
  if has_torn_end { log.sync() }

  @expected.truncate(@end)
  @expected.extend(text)
  log.add(text)
  log.sync()
  @end = log.size
}

// Only the bytes can tell, since a copy that's written over the file may keep its size and time.
fn RecordFile.fail_if_changed(self) {
  log = @log else fail io.error(@path, :changed)
  is_at_path = io.stat(@path) is some(named) and named.is_same_file(log.file.stat())
  found = log.file.read_all()
  is_as_left = is_at_path and 0 < @end <= found.size and @expected.starts_with(found)
  if not is_as_left { fail io.error(@path, :changed) }
}

// Each line takes a sync, and a signal leaves only a few seconds. More are restored as a new file.
const most_restored_by_line = 20

// Another program has changed, replaced or removed the file. `own` is what has ever been in it.
fn RecordFile.reopen(edit self, own: [Entry]) {
  @log = none

  // Look before locking, since something else may be in use, or not be writable.
  _ = @recognize(look_at(@path), own)
  var log = io.open_appender(@path, wait: 0s)
  kept = @recognize(log.file.read_all(), own)
  if kept.end == 0 {
    log = start(@path, own)
  } else if own.size - kept.entries.size > most_restored_by_line {
    // If the folder can't take a new file, the lines can still be added to this one.
    { log = start(@path, own) } catch io.Error { reason: :denied | :full, .. } {}
  }

  found = log.file.read_all()
  Contents { entries, end, left_out } = @recognize(found, own)
  log.sync()
  if entries.size == own.size and not left_out.is_empty() { @left_out = left_out }
  (@log, @expected, @saved, @end) = (log, found, entries.size, end)
}

fn look_at(path: Path) -> List<u8> {
  bytes_at(path) catch e {
    match e.reason {
      :missing => []
      :is_folder | :not_file => fail Replaced {}
      else => fail e
    }
  }
}

// Reads `found` if it's the record of `own`, an older copy of that, or one that's cut short.
fn RecordFile.recognize(self, found: [u8], own: [Entry]) -> Contents {
  claim if succeeds { result.entries == own.first_items(result.entries.size) }

  if record_format.is_cut_in_header(found) { return Contents { entries: [], end: 0 } }
  contents = record_format.parse(found) else fail Replaced {}
  count = contents.entries.size
  if contents.entries != own.first_items(count) { fail Replaced {} }

  // Another trainee's record may differ only in its unfinished end.
  is_own_end = match own.get(count) {
    some(next) => record_format.is_torn_line(contents.left_out, next)
    none => count > 0
  }

  was_there = @expected.starts_with(found) or @left_out.starts_with(contents.left_out)
  if not is_own_end and not was_there { fail Replaced {} }
  contents
}
