// The file that keeps a record from run to run: locking it, saving to it and restoring it.
import file_details
import io
import ./ledger { Identity, Ledger, Reading }
import ./record { Entry }
import ./record_format { Contents }

pub data NotARecord {}

// Something else has taken the place of a record that's in use. Saves fail until that's gone.
pub data Replaced {}

fn contents_of(found: [u8]) -> Contents { record_format.parse(found) else fail NotARecord {} }

fn read_bytes(path: Path) -> List<u8> { file_details.open_regular_file(path).read_all() }

// Reads a record without its lock, which a drill may hold.
pub fn read(path: Path) -> Contents { contents_of(read_bytes(path)) }

// The lock is on the file, so it holds by any of its names, and ends however the program does.
fn lock(path: Path) -> io.Appender { io.open_appender(path, wait: 0s) }

// This leaves the whole record or none of it. It makes a new file, which needs its own lock.
fn write_new_file(path: Path, entries: [Entry]) -> io.Appender {
  io.save(path, record_format.encode(entries))
  lock(path)
}

// A record that this drill has to itself.
pub unique type RecordFile {
  path: Path,
  // This is none if another program has touched the file, and it couldn't be opened again.
  log: io.Appender?,
  pub readonly ledger: Ledger,
}

pub fn open(path: Path) -> (RecordFile, List<Entry>) {
  var log = lock(path)
  if log.size == 0 { log = write_new_file(path, []) }
  found = log.file.read_all()
  reading = Reading { rest: contents_of(found) }

  var file = RecordFile { path, log: none, ledger: Ledger.new() }
  file.hold(log, found, reading)
  (file, take reading.rest.entries)
}

fn RecordFile.hold(edit self, take log: io.Appender, take found: List<u8>, reading: Reading) {
  // A run that was killed, or another program, may have left bytes that aren't on the disk yet.
  log.sync()
  @ledger.adopt(found, reading)
  @log = log
}

// Adds the entries that the file lacks. `entries` is the whole record, so after a failure, the next
// call makes up for it.
pub fn RecordFile.save(edit self, entries: [Entry]) {
  require @ledger.written <= entries.size
  claim if succeeds { @ledger.saved == entries.size }

  if @save_if_untouched(entries) { return }
  @reopen(entries)

  // Unlike `Replaced`, this says nothing of whose the file is, only that it's still changing.
  if not @save_if_untouched(entries) { fail io.error(@path, :changed) }
}

// Saves for the last time. A file that has every entry is left alone, whatever comes after them,
// and even if another drill has it.
pub fn RecordFile.finish(edit self, entries: [Entry]) {
  if @is_untouched() or not @has_every_entry(entries) { @save(entries) }
}

fn RecordFile.has_every_entry(self, entries: [Entry]) -> Bool {
  match @identify_unlocked(entries) {
    :mine(reading) => reading.count() == entries.size
    :mine_and_more => true
    :mine_without_header | :something_else => false
  }
}

// Returns false if another program has touched the file, before the save or during it.
fn RecordFile.save_if_untouched(edit self, entries: [Entry]) -> Bool {
  claim if succeeds and result { @ledger.saved == entries.size }

  if not @is_untouched() { return false }
  edit log = @log else return false
  for entry in entries[@ledger.saved..] {
    @ledger.write_entry(edit log, entry) catch io.Error { reason: :changed, .. } { return false }
  }

  // It may have been written over while a sync was waiting for the disk.
  @is_untouched()
}

// Only the bytes can tell, since a copy that's written over the file may keep its size and time.
fn RecordFile.is_untouched(self) -> Bool {
  log = @log else return false
  named = io.stat(@path) else return false
  if not named.is_same_file(log.file.stat()) { return false }
  found = log.file.read_all() catch io.Error { reason: :changed, .. } { return false }
  @ledger.is_as_left(found)
}

fn RecordFile.identify_unlocked(self, entries: [Entry]) -> Identity {
  found = read_bytes(@path) catch e {
    return match e.reason {
      :missing => :mine_without_header
      :is_folder | :not_file => :something_else
      else => fail e
    }
  }

  @ledger.identify(found, entries)
}

// Takes hold of the record again, after another program has changed, replaced or removed its file.
fn RecordFile.reopen(edit self, entries: [Entry]) {
  @log = none

  // Look before locking, since something else may be in use, or not be writable.
  _ = reading_if_mine(@identify_unlocked(entries))
  kept = @read_locked(lock(@path), entries)
  Locked { log, found, reading } = take @rewrite_if_needed(kept, entries)

  // Even a new file has no header if another program has just cut it.
  @hold(log, found, reading else fail io.error(@path, :changed))
}

// Returns none if there's no header to add lines to, and fails if the file has to be left alone.
fn reading_if_mine(take identity: Identity) -> Reading? {
  match take identity {
    :mine(reading) => reading
    :mine_without_header => none
    :mine_and_more | :something_else => fail Replaced {}
  }
}

unique type Locked { log: io.Appender, found: List<u8>, reading: Reading? }

// Another drill can have the file until it's locked, so it's identified after each lock.
fn RecordFile.read_locked(self, take log: io.Appender, entries: [Entry]) -> Locked {
  found = log.file.read_all()
  reading = reading_if_mine(@ledger.identify(found, entries))
  Locked { log, found, reading }
}

// Each line takes a sync, and a signal leaves only a few seconds. More are restored as a new file.
const most_restored_by_line = 20

// Restores the record as a new file, unless it's better to add the missing lines to this one.
fn RecordFile.rewrite_if_needed(self, take kept: Locked, entries: [Entry]) -> Locked {
  own = entries[..@ledger.written]
  if kept.reading is some(reading) and own.size - reading.count() <= most_restored_by_line {
    return kept
  }

  log = write_new_file(@path, own) catch e {
    // If the folder can't take a new file, lines can still be added to one that has its header.
    if e.reason is :denied | :full and kept.reading is not none { return kept }
    fail e
  }

  @read_locked(log, entries)
}
