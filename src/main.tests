// These tests run the real main on a fake terminal. Time is simulated, so waiting takes no time.
import file_details
import sockets { FakeSignals }
import system { FakeDisk, FakeEnv, FakeLog, FakeStdin, FakeStdout }
import unix { FakeTerminal }
import ./keyboard { blank_table, ctrl_c, escape, to_ticket }
import ./marking { Score, Tally }
import ./party { Diner }

with Env = FakeEnv.new(),
  Fs, Disk, FileInfo, FileControl = FakeDisk.new(),
  Log = FakeLog.new(),
  Signals = FakeSignals.new(),
  Stdin = FakeStdin { input: [], stays_open: true },
  Stdout, Console = FakeStdout.new(),
  Terminal = FakeTerminal.new()

test "Esc quits, and the terminal is put back" {
  // If the key were lost, the program would rightly keep running.
  run_as_written()
  Stdin.after(2s, escape)
  expect main() == 0 and Terminal.mode is :normal
  expect Stdout.out.contains("ramen")
}

test "Ctrl-C isn't a success" {
  run_as_written()
  Stdin.after(1s, ctrl_c)
  expect main() == 130
}

test "the terminal is put back after SIGTERM" {
  run_as_written()  // If the signal were lost, the program would rightly keep running.
  Signals.after(1s, :term)
  _ = main()
  expect Terminal.mode is :normal and Signals.exit_signal == :term
}

test "it says so if there's no terminal" {
  Terminal.attached = false
  expect main() == 1 and Log.lines.any(line => line.contains("can't use the terminal"))
}

test "an empty file doesn't start a record in a folder that can't be written" {
  Fs.files["records/ana"] = []
  file_details.chmod("records", 0o555)
  Env.arguments = ["--record", "records/ana"]
  expect main() == 1 and Fs.files["records/ana"].is_empty()
  said = Log.lines.join("")
  expect said.contains("can't use the record") and said.contains("access is denied")
}

test "--seats sets the size of the first table" {
  run_as_written()
  Env.arguments = ["--seats", "8"]
  Stdin.after(1s, escape)
  expect main() == 0 and Stdout.out.contains("8 seats")
}

test "a table that's too small or too large is refused" {
  Env.arguments = ["--seats", each("1", "9", "many")]
  expect main() == 2
}

test "the shift is summed up at the end, unless no ticket was sent" {
  run_as_written()
  Env.arguments = ["--seats", "2", "--seed", "1"]
  sends = each(true, false)
  Stdin.after(1s, if sends { blank_table(2) } else { to_ticket(2) })
  Stdin.after(2s, escape)
  expect main() == 0 and Stdout.out.contains("Perfect tickets: 0 of 1") == sends
}

test "the table comes from --seed, or else from a fresh random number" {
  run_as_written()
  seed = each(5, 6)
  is_given = each(true, false)
  Env.arguments = if is_given { ["--seed", "{seed}"] } else { [] }
  if not is_given { Random.below.answer_next(seed) }
  Stdin.after(1s, " ")
  Stdin.after(2s, escape)
  expect main() == 0
  seated = App.new(3, u64(seed)).party.diners
  for diner in Diner.all { expect Stdout.out.contains(diner.title) == seated.has(diner) }
}

test "the summary prints each total by its own name" {
  score = Score { dishes: Tally { right: 4, total: 5 }, changes: Tally { right: 6, total: 7 } }
  print_summary(Shift { tickets: 3, perfect: 1, dietary_missed: 2, score })
  expect Stdout.out.utf8_lossy().lines()
    == ["Dietary requests missed: 2", "Perfect tickets: 1 of 3", "Dishes 4/5 · Changes 6/7"]
}
