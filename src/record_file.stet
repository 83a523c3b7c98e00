// The file that keeps a record from run to run.
import file_details
import io
import ./record { Entry }
import ./record_format { Contents }

pub data NotARecord {}

fn contents_of(file: io.File) -> Contents {
  record_format.parse(file.read_all()) else fail NotARecord {}
}

// Reads a record without its lock, which a drill may hold.
pub fn read(path: Path) -> Contents { contents_of(file_details.open_regular_file(path)) }

// A record that this drill has to itself. The lock is on the file, so it holds by any of its names,
// and ends however the program does.
pub unique type RecordFile {
  path: Path,
  // This is none if the file was replaced or removed, and couldn't be opened again.
  log: io.Appender?,
  // How many entries are safely in the file, and where they end.
  pub readonly saved: Size,
  end: Size,
  // The unfinished end that the file was opened with, if any.
  pub readonly left_out: List<u8>,
}

pub fn open(path: Path) -> (RecordFile, List<Entry>) {
  var log = io.open_appender(path, wait: 0s)
  if log.size == 0 {
    // A save leaves the whole header or none of it. It makes a new file, which needs its own lock.
    io.save(path, record_format.header)
    log = io.open_appender(path, wait: 0s)
  }

  Contents { entries, end, left_out } = contents_of(log.file)

  // A run that was killed may have left a line that isn't on the disk yet.
  log.sync()
  (RecordFile { path, log, saved: entries.size, end, left_out }, entries)
}

// Adds the entries that the file lacks. `entries` is the whole record, so after a failure, the next
// call makes up for it.
pub fn RecordFile.save(edit self, entries: [Entry]) {
  require @saved <= entries.size
  claim if succeeds { @saved == entries.size }

  @append(entries) catch io.Error { reason: :changed, .. } {
    @reopen(entries)
    @append(entries)
  }
}

fn RecordFile.append(edit self, entries: [Entry]) {
  edit log = @log else fail io.error(@path, :changed)
  for entry in entries[@saved..] {
    start_line(edit log, @end)
    log.add(record_format.line(entry))
    log.sync()
    (@saved, @end) = (@saved + 1, log.size)
  }
}

// Makes way for a line after `end`. Each step is synced by itself, so that a power cut can't mix it
// with the next.
fn start_line(edit log: io.Appender, end: Size) {
  // A crash or a failed save may have left part of a line.
  has_torn_end = log.size > end
  log.cut_to(end)
  if has_torn_end { log.sync() }
  if log.file.read_exact(end - 1, 1) != ['\n'] {
    log.add("\n")
    log.sync()
  }
}

// Another program has replaced or removed the file. What's there now is only added to if this
// record begins with it.
fn RecordFile.reopen(edit self, entries: [Entry]) {
  @log = none
  (file, found) = open(@path)
  if found != entries.first_items(found.size) { fail io.error(@path, :changed) }
  (@log, @saved, @end) = (take file.log, file.saved, file.end)
}
