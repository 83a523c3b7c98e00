import json
import system { FakeDisk }
import tasks
import ./helpers { record_text }
import ./progress

with Fs, Disk, FileInfo, FileControl = FakeDisk.new()

// ---- Helpers ----

// No two of these are the same.
fn first(count: Size) -> List<Entry> { List.filled_by(count, at => helpers.entry(at + 1)) }

fn opened_with(count: Size) -> RecordFile {
  var file = open("r").0
  file.save(first(count))
  file
}

fn cut_off(bytes: Size) {
  file = io.open_to_write("r")
  file.resize(file.size() - bytes)
}

// Cuts the power as two short tickets are added to `text`, which has the tickets `had`.
fn expect_survival(text: Str, had: [Entry], changes: Int, seed: Int) {
  io.save("r", text)
  entries = had + [helpers.entry(30, remarks: 0), helpers.entry(31, remarks: 4)]
  Disk.power_loss_after = changes
  var saved = had.size
  {
    var file = open("r").0
    for count in had.size + 1..=entries.size {
      file.save(entries[..count])
      saved = count
    }
  } catch _ {}

  Disk.restart(seed)
  var (file, found) = open("r")
  expect found.size >= saved and found == entries.first_items(found.size)
  file.save(entries)
  expect io.read_text("r") == record_text(entries)
}

// What another program can leave in the record's place.
type Swap =
  | untouched
  | removed
  | cut_to(u16)
  | older_copy(tickets: u8)
  | plain_text(extra_bytes: u8)
  // One of its tickets has another date, and it may be cut short.
  | other_record(ticket: u8, cut_bytes: u8)

data Step { swap: Swap, is_in_place: Bool, sends_ticket: Bool, has_room: Bool }

// `saved` is the record as it was last saved. Returns whether what's left is that record's.
fn swap_file(step: Step, saved: [Entry]) -> Bool? {
  mine = record_text(saved)
  (text, is_mine) = match step.swap {
    :untouched => return none
    :removed => {
      io.remove("r")
      return true
    }
    :cut_to(size) => (copy mine.first_bytes(size), true)
    :older_copy(tickets) => (record_text(saved.first_items(tickets)), true)
    :plain_text(extra_bytes) => ("x".repeat(mine.size + extra_bytes), false)
    :other_record(ticket, cut_bytes) => {
      other = mine.replace("{saved[ticket % saved.size].date}", "1999-01-01")
      (copy other[..other.size - cut_bytes], false)
    }
  }

  if step.is_in_place { Fs.files["r"] = copy text.bytes } else { io.save("r", text) }
  is_mine
}

// ---- Opening, locking and saving ----

test "a missing or empty file starts a record, which the next run goes on with" {
  if each(true, false) { Fs.files["r"] = [] }
  for count in 0..3 {
    expect open("r").1 == first(count)
    var file = opened_with(count + 1)
    file.save(first(count + 1))
    expect read("r").entries == first(count + 1)
  }

  expect Fs.files.keys() == ["r"]
}

test "Progress is the same whether the tickets came in one run or in several" (
  runs: [List<Entry>; 3],
) {
  run_as_written()  // A failing disk has its own tests.
  var in_one_run = List<Entry>()
  for sent in runs {
    var (file, entries) = open("r")
    for entry in sent.first_items(12) {
      entries.push(entry)
      file.save(entries)
      in_one_run.push(entry)
    }

    expect entries == in_one_run and progress.lines(read("r").entries) == progress.lines(in_one_run)
  }
}

test "a file that isn't a record is refused, and left as it was" {
  Fs.files["r"] = copy "hello".bytes
  expect open("r") fails NotARecord {}
  expect read("r") fails NotARecord {}
  expect Fs.files.keys() == ["r"] and Fs.files["r"] == "hello".bytes
}

test "an open record can be read, but not opened again by any name" {
  var file = opened_with(each(0, 1))
  file_details.make_symlink("r", "soft")
  file_details.make_hard_link("r", "hard")
  for name in ["r", "soft", "hard"] { expect open("./{name}") fails io.Error { reason: :busy, .. } }

  file.save(first(2))
  expect read("r").entries == first(2)
}

// ---- Failed saves, crashes and power cuts ----

test "a save that failed is made up for by the next, once" {
  var file = opened_with(1)
  match each(0..4) {
    0 => Fs.free_bytes = 0
    1 => Fs.free_bytes = 20
    2 => Fs.failing_syncs = 1
    else => Fs.failing_syncs = 2
  }

  expect file.save(first(2)) fails io.Error { .. }
  expect read("r").entries == first(1) and open("r") fails io.Error { reason: :busy, .. }

  (Fs.free_bytes, Fs.failing_syncs) = (1_000_000, 0)
  file.save(first(3))
  Disk.restart(each(0..4))
  expect read("r").entries == first(3)
}

test "a line that a crash cut short makes way for the next" {
  _ = opened_with(2)
  cut_off(each(2, 100))
  expect open("r").1 == first(1)
  _ = opened_with(3)
  expect read("r").entries == first(3)
}

test "after a power cut at any point, the record opens with all that was saved" {
  Disk.power_loss_after = each(0..40)
  var saved = 0
  {
    var file = open("r").0
    for count in [1, 2, 9] {
      file.save(first(count))
      saved = count
    }
  } catch _ {}

  Disk.restart(each(0..10))
  found = copy open("r").1
  expect found.size >= saved and found == first(found.size)
  _ = opened_with(10)
  expect read("r").entries == first(10)
}

test "wherever a record was cut, every whole ticket is kept, even through a power cut" (
  lines: u8,
  bytes: u8,
  changes: u8,
  seed: u8,
) {
  run_as_written()  // This test chooses when the power fails.
  entries = first(lines % 9 + 1)
  text = record_text(entries)
  cut = text[..text.size - bytes]
  had = entries.filter(entry => cut.contains(json.encode(entry)))
  expect_survival(cut, had, changes % 12, seed)
}

test "a power cut at any point loses no ticket from a record whose end needs mending" {
  // The torn line is longer than the one that replaces it, and crosses into the disk's next block.
  had = first(7)
  torn = record_format.line(helpers.entry(8))
  end = each("", "\0", "\n" + torn[..500], "\n\0" + torn[1..])
  expect_survival(record_text(had).trim_end() + end, had, each(0..12), each(0..16))
}

test "a power cut while a record is restored loses nothing that it had" {
  var file = opened_with(30)
  kept = each(2, 27)
  io.save("r", record_text(first(kept + 1)).trim_suffix("]}\n"))
  Disk.power_loss_after = each(0..16)
  file.finish(first(30)) catch _ {}
  Disk.restart(each(0..6))
  found = copy read("r").entries
  expect found.size >= kept and found == first(found.size)
}

// ---- A record that loses tickets during a run is restored ----

test "a file that's removed, cut or put back from a copy gets every ticket again" {
  var file = opened_with(1)
  backup = io.read("r")
  file.save(first(2))
  match each(0..3) {
    0 => io.remove("r")
    1 => cut_off(100)
    else => io.save("r", backup)
  }

  file.save(first(3))
  expect read("r").entries == first(3) and open("r") fails io.Error { reason: :busy, .. }
}

test "a copy of my record is still mine with an unfinished end" {
  // Another program has put spaces in it.
  opened = record_text(first(2)).replace(",", ", ") + "\0\0\0]}\n"
  io.save("r", opened)
  var file = open("r").0
  (older, has_saved) = each(
    (opened, true),
    (copy opened[..opened.size - 100], false),
    (record_text(first(1)) + "\0\0" + record_format.line(first(2)[1])[2..], true),
  )

  if has_saved { file.save(first(3)) }
  io.save("r", older)
  file.save(first(4))
  expect read("r").entries == first(4) and read("r").left_out.is_empty()
}

test "a long record is restored in a few syncs, since a signal leaves little time" {
  entries = List.filled(500, helpers.entry(1))
  io.save("r", record_text(entries))
  var file = open("r").0
  cut_off(each(100, 10_000, 100_000, 250_000))
  before = Fs.changes_tried
  file.finish(entries)
  expect Fs.changes_tried - before < 100 and io.read_text("r") == record_text(entries)
}

test "a long record is restored even in a folder that can't be written" {
  io.make_folders("records")
  var file = open("records/r").0
  file.save(first(30))
  file_details.chmod("records", 0o555)
  Fs.files["records/r"].truncate(100)
  file.finish(first(30))
  expect io.read_text("records/r") == record_text(first(30))
}

// ---- Anything else in its place is left alone ----

test "whatever is put in its place, tickets are saved to my own record, and to nothing else" (
  steps: List<Step>,
) {
  run_as_written()  // This test chooses when the disk fails.
  var file = opened_with(1), sent = 1, saved = 1, is_mine = true
  for step in steps.first_items(8) {
    is_mine = swap_file(step, first(saved)) else is_mine
    before = copy Fs.files.get("r")
    if step.sends_ticket { sent += 1 }
    if not step.has_room { Fs.free_bytes = 30 }
    is_saved = {
      if step.sends_ticket { file.save(first(sent)) } else { file.finish(first(sent)) }
      true
    } catch _ {
      false
    }

    Fs.free_bytes = 1_000_000
    if is_saved { saved = sent }
    if is_saved { expect io.read_text("r") == record_text(first(sent)) }
    if step.has_room { expect is_saved == is_mine }
    if not is_mine { expect Fs.files.get("r") == before }
  }
}

test "another record that takes the file's place is left alone" {
  var file = opened_with(1)
  io.rename("r", "aside")
  other = record_text([helpers.entry(5)])
  io.save("r", other)
  expect file.save(first(2)) fails Replaced {}
  expect io.read_text("r") == other

  io.rename("aside", "r")
  file.save(first(3))
  expect read("r").entries == first(3)
}

test "a record that goes on with a ticket just like my next isn't mine" {
  var file = opened_with(1)
  other = record_text(first(each(2, 3)))
  io.save("r", other)
  expect file.save(first(2)) fails Replaced {}
  expect file.finish(first(2)) fails Replaced {}
  expect io.read_text("r") == other
}

test "another trainee's torn first ticket isn't taken for a new record's" {
  var file = opened_with(0)
  other = copy record_text([helpers.entry(9)])[..100]
  io.save("r", other)
  expect file.save(first(1)) fails Replaced {}
  expect io.read_text("r") == other
}

test "something else is told apart even if it's in use, read-only or a folder" {
  var file = opened_with(1)
  io.remove("r")
  var other = open("ben").0
  other.save([helpers.entry(9)])
  match each(0..3) {
    0 => io.rename("ben", "r")
    1 => {
      io.save("r", "hello")
      file_details.chmod("r", 0o444)
    }
    else => io.make_folders("r")
  }

  expect file.save(first(2)) fails Replaced {}
  expect other.ledger.saved == 1
}

test "a ticket isn't saved if the file is written over while it's synced" {
  var file = opened_with(1)
  other = record_text(first(2)).replace("2027", "1999")
  _ = tasks.all(
    () => { expect file.save(first(2)) fails Replaced {} },
    () => {
      while Fs.files["r"].size < other.size { _ = tasks.yield_now() }
      Fs.files["r"] = copy other.bytes
    },
  )

  expect io.read_text("r") == other
}

test "a file with all of my tickets is left alone at the end, whatever follows them" {
  var file = opened_with(2)
  more = each("", "\n\{", "\nhello\n", "\n" + record_format.line(helpers.entry(9)))
  longer = record_text(first(2)).trim_end() + more
  if each(true, false) { Fs.files["r"] = copy longer.bytes } else { io.save("r", longer) }
  file.finish(first(2))
  expect io.read_text("r") == longer and file.ledger.left_out.is_empty()
}
