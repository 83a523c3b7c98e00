// These tests run several copies of the program, on one simulated machine.
import extra/tui
import server/scenarios {
  HostProcess, becomes_true, main_host, read_file, run_command, start_command, write_file,
}
import ./main
import ./record_format

with scenarios

const first_ticket = "      cm np xe ng\rso vg\rph np xe xn\r\r"
const second_ticket = "n       cm gf\rph xc\rso vg xc\rcm xc\r\r"
const to_progress = "\x1b[C\x1b[C\x1b[C"

fn screen(run: HostProcess) -> Text {
  var pane = tui.Pane.new(80, 24, 0)
  _ = pane.push(run.terminal_output().bytes)
  pane.frame(0).text()
}

fn press(run: HostProcess, keys: Str, expected: Str) {
  run.type_text(keys)
  expect becomes_true(1s, () => screen(run).contains(expected))
}

fn start_drill(arguments: Str, seats: Int) -> HostProcess {
  run = start_command(arguments, has_terminal: true)
  expect becomes_true(1s, () => screen(run).contains("Table 1 · {seats} seats"))
  run
}

fn quit(run: HostProcess) {
  run.type_text("\x1b")
  expect run.wait_for_exit(1s) == 0
}

fn files() -> Map<Text, List<u8>> { main_host().edit_disk(disk => copy disk.files) }

fn set_free_bytes(count: Int) { main_host().edit_disk(disk => disk.free_bytes = count) }

fn saved_tickets() -> Size? { record_format.parse(try read_file("r"))?.entries.size }

test "a run starts at the size that the record's last review announced" {
  scenarios.run(main.main, autostart: false, () => {
    run = start_drill("--record r --seed 3", 3)
    press(run, first_ticket, "A perfect ticket!")
    quit(run)
    quit(start_drill("--record r --seats 3", 3))
    quit(start_drill("--record r", 4))
    expect saved_tickets() == 1
  })
}

test "without --record, Progress has this run's tickets, and no file is written" {
  scenarios.run(main.main, autostart: false, () => {
    before = files()
    run = start_drill("--seed 3", 3)
    press(run, first_ticket + second_ticket + to_progress, "Perfect tickets: 1 of 2")
    expect not screen(run).contains("Not saved")
    quit(run)
    expect files() == before
  })
}

test "a file that can't be used stops the drill from starting, and nothing changes" {
  scenarios.run(main.main, autostart: false, () => {
    write_file("hello", "hello")
    write_file("locked", record_format.header)
    write_file("folder/file", "")
    main_host().edit_disk(disk => disk.denied = ["locked"])
    other = start_drill("--record r", 3)
    before = files()
    (name, reason) = each(
      ("hello", "isn't a trainee's record"),
      ("nowhere/r", "no such file or folder"),
      ("locked", "denied"),
      ("folder", "folder"),
      ("r", "in use by another drill"),
    )

    refused = run_command("--record {name}")
    expect refused.exit_code == 1 and refused.stdout == "" and refused.stderr.contains(reason)
    expect files() == before
    quit(other)
  })
}

test "of two drills that start together, just one gets the record" {
  scenarios.run(main.main, autostart: false, () => {
    runs = simulate(only: [], () => {
      both = [0, 1].map(_ => start_command("--record r --seed 3", has_terminal: true))
      scenarios.wait(5s)
      both
    })

    expect runs.count(run => run.exit_code() == 1) == 1
    winner = runs.first_where(run => run.exit_code() is none) else panic("neither started")
    press(winner, first_ticket, "A perfect ticket!")
    quit(winner)
    expect saved_tickets() == 1
  })
}

test "on a full disk the drill goes on, and the next ticket saves both" {
  scenarios.run(main.main, autostart: false, () => {
    run = start_drill("--record r --seed 3", 3)
    press(run, first_ticket, "A perfect ticket!")
    set_free_bytes(each(0, 30))
    press(run, second_ticket, "Not saved")
    expect screen(run).contains("You missed a dietary request.") and saved_tickets() == 1

    set_free_bytes(1_000_000)
    press(run, "n     \r\r\r\r{to_progress}", "Perfect tickets: 1 of 3")
    expect not screen(run).contains("Not saved") and saved_tickets() == 3
    quit(run)
    expect saved_tickets() == 3
  })
}

test "quitting saves what wasn't saved, or says that it couldn't" {
  scenarios.run(main.main, autostart: false, () => {
    run = start_drill("--record r --seed 3", 3)
    set_free_bytes(0)
    press(run, first_ticket, "Not saved")
    has_room = each(true, false)
    if has_room { set_free_bytes(1_000_000) }
    if each(true, false) { quit(run) } else { run.signal(:term) }
    expect run.wait_for_exit(1s) is not none
    expect saved_tickets() == if has_room { 1 } else { 0 }
    expect run.terminal_output().contains("not every ticket was saved") != has_room
  })
}
