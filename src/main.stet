// table-order
//
// A memory drill for servers: listen to a table, and then type its kitchen ticket.
import cli
import io
import screen_io { ScreenIo }
import system
import terminal
import zone { Zone }
import extra/term_ui as ui
import ./app { App, Shift }
import ./difficulty { TableSize }
import ./progress
import ./record { Entry }
import ./record_file { NotARecord, RecordFile, Replaced }
import ./view

// A memory drill for servers.
data Options {
  seats: TableSize?,  // the size of the first table: 3, unless the record has reached another
  seed: u64?,         // get the same tables as another run with this seed
  record: cli.File?,  // keep a trainee's tickets in this file, from run to run
  report: Bool,       // print the record's progress, instead of starting a drill
} where not report or record is not none, "--report needs --record"

Options is cli.Cli

// How long the program has to finish after a signal such as SIGTERM.
const time_to_stop = 5s

type Outcome = ended(ui.Ending) | no_terminal(reason: LogLine)

// Takes over the terminal, runs the view until it ends, and then puts the terminal back.
fn run_on_screen(edit state: App, edit opened: OpenRecord?) -> Outcome {
  // As in other programs, a zone that the machine doesn't have means UTC.
  here = zone.local(system.time_zone()) catch _ { Zone.new_utc() }
  (ending, received) = terminal.full_screen(time_to_stop, screen => with ScreenIo = screen.io() {
    // Undoing an event that panicked wouldn't undo its save, and the ticket could be sent again.
    ui.run_without_undo((edit provider) => with ui.View = edit provider {
      view.show(edit state, here.to_local(Clock.now()).date, entries => save(edit opened, entries))
    })
  }) catch e {
    return :no_terminal("{e}")
  }

  // If a signal stopped the program, it exits by that signal once main has returned.
  if received is some(signal) { Signals.exit_with_signal(signal) }
  :ended(ending)
}

// The file that --record opened, with its name as the trainee gave it, for messages.
unique type OpenRecord { name: cli.File, file: RecordFile }

// Returns false if the save fails. Without --record, there's nothing to fail.
fn save(edit opened: OpenRecord?, entries: [Entry]) -> Bool {
  if edit opened is some(kept) {
    kept.file.save(entries) catch _ { return false }
  }

  true
}

// This is the last chance for any ticket that wasn't saved, or that the file has lost since.
fn OpenRecord.finish(edit self, entries: [Entry]) {
  @file.finish(entries) catch e {
    reason: LogLine = match e {
      Replaced(_) => "something else has taken the place of {@name}"
      io.Error(failure) => "{failure}"
    }

    Log.line("table-order: not every ticket was saved: {reason}")
  }

  warn_of_end(@name, @file.ledger.left_out)
}

fn warn_of_end(name: cli.File, left_out: [u8]) {
  if not left_out.is_empty() {
    Log.line("table-order: an unfinished end of {name} was left out")
  }
}

fn print_summary(shift: Shift) {
  if shift.tickets == 0 { return }
  Console.print("Dietary requests missed: {shift.dietary_missed}")
  Console.print("Perfect tickets: {shift.perfect} of {shift.tickets}")
  Console.print(shift.score.summary())
}

fn drill(options: Options, take opened: OpenRecord?, take earlier: List<Entry>) -> u8 {
  seed = options.seed else u64(Random.below(Int.max_value()))
  var state = App.new(options.seats, seed, earlier)
  outcome = run_on_screen(edit state, edit opened)
  if edit opened is some(kept) { kept.finish(state.record) }
  match outcome {
    :no_terminal(reason) => io.report(1, "table-order: can't use the terminal: {reason}")
    :ended(ending) => {
      print_summary(state.shift)
      exit_code(ending)
    }
  }
}

table exit_code(ending: ui.Ending) -> u8 {
  :quit        => 0
  :interrupted => 130  // as a shell reports Ctrl-C
}

fn report(name: cli.File) -> u8 {
  claim never uses files except [files.read]

  contents = record_file.read(name.path())
  for line in progress.lines(contents.entries) { Console.print(line) }
  warn_of_end(name, contents.left_out)
  0
}

fn run_with_record(options: Options, name: cli.File) -> u8 {
  if options.report { return report(name) }
  (file, earlier) = record_file.open(name.path())
  drill(options, OpenRecord { name, file }, earlier)
}

pub fn main() -> u8 {
  options = cli.read<Options>("table-order") catch e { return cli.report(e) }
  name = options.record else return drill(options, none, [])
  run_with_record(options, name) catch e {
    match e {
      NotARecord(_) => io.report(1, "table-order: {name} isn't a trainee's record")
      io.Error(failure) if failure.reason is :busy =>
        io.report(1, "table-order: {name} is in use by another drill")
      io.Error(failure) => io.report(1, "table-order: can't use the record: {failure}")
    }
  }
}
