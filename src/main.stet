// table-order
//
// A memory drill for servers: listen to a table, and then type its kitchen ticket.
import cli
import io
import screen_io { ScreenIo }
import system
import terminal
import zone { Zone }
import extra/term_ui as ui
import ./app { App, Shift }
import ./difficulty { TableSize }
import ./view

// A memory drill for servers.
data Options {
  seats: TableSize = 3,  // the size of the first table
  seed: u64?,            // get the same tables as another run with this seed
}

Options is cli.Cli

// How long the program has to finish after a signal such as SIGTERM.
const time_to_stop = 5s

// Takes over the terminal, runs the view until it ends, and then puts the terminal back.
fn run_on_screen(edit state: App) -> ui.Ending {
  // As in other programs, a zone that the machine doesn't have means UTC.
  here = zone.local(system.time_zone()) catch _ { Zone.new_utc() }
  (ending, received) = terminal.full_screen(time_to_stop, screen => with ScreenIo = screen.io() {
    ui.run(edit state, (edit draft, edit provider) => with ui.View = edit provider {
      view.show(edit draft, here.to_local(Clock.now()).date)
    })
  })

  // If a signal stopped the program, it exits by that signal once main has returned.
  if received is some(signal) { Signals.exit_with_signal(signal) }
  ending
}

fn print_summary(shift: Shift) {
  if shift.tickets == 0 { return }
  Console.print("Dietary requests missed: {shift.dietary_missed}")
  Console.print("Perfect tickets: {shift.perfect} of {shift.tickets}")
  Console.print(shift.score.summary())
}

fn main() -> u8 {
  options = cli.read<Options>("table-order") catch e { return cli.report(e) }
  var state = App.new(options.seats, options.seed else u64(Random.below(Int.max_value())))
  ending = run_on_screen(edit state) catch e {
    return io.report(1, "table-order: can't use the terminal: {e}")
  }

  print_summary(state.shift)
  match ending {
    :quit => 0
    :interrupted => 130  // as a shell reports Ctrl-C
  }
}
