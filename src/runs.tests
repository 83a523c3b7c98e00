// These tests run several copies of the program, on one simulated machine.
import extra/tui
import server/scenarios {
  CommandResult, HostProcess, becomes_true, day, main_host, move_clock, power_loss, read_file,
  run_command, start_command, write_file,
}
import ./helpers
import ./keyboard { blank_table, ctrl_c, escape, first_table, right, second_table, to_ticket }
import ./main
import ./player { unwrapped }
import ./record_format

with scenarios

// ---- Helpers: playing a drill ----

const to_progress = right.repeat(3)

fn screen(run: HostProcess) -> Text {
  var pane = tui.Pane.new(80, 24, 0)
  _ = pane.push(run.terminal_output().bytes)
  pane.frame(0).text()
}

fn press(run: HostProcess, keys: Str, expected: Str) {
  run.type_text(keys)
  expect becomes_true(1s, () => screen(run).contains(expected))
}

fn start_drill(arguments: Str, seats: Int) -> HostProcess {
  run = start_command(arguments, has_terminal: true)
  expect becomes_true(1s, () => screen(run).contains("Table 1 · {seats} seats"))
  run
}

// Returns a drill that has sent one perfect ticket to a new record.
fn after_first_ticket() -> HostProcess {
  run = start_drill("--record r --seed 3", 3)
  press(run, first_table, "A perfect ticket!")
  run
}

// A simulation can hold up each of a run's waits for seconds.
fn has_started_or_ended(run: HostProcess) -> Bool {
  run.exit_code() is not none or screen(run).contains("Table 1")
}

fn quit(run: HostProcess) {
  run.type_text(escape)
  expect run.wait_for_exit(1s) == 0
}

// Ends a drill in each of the ways that it handles.
fn quit_any_way(run: HostProcess) {
  code = each(0, 130, 129, 143)
  match code {
    0 => run.type_text(escape)
    130 => run.type_text(ctrl_c)
    129 => run.signal(:hup)
    else => run.signal(:term)
  }

  expect run.wait_for_exit(1s) == code
}

// ---- Helpers: what the program says ----

const not_a_record = CommandResult {
  exit_code: 1,
  stderr: "table-order: r isn't a trainee's record\n",
}

const left_out = "table-order: an unfinished end of r was left out"

const replaced = "table-order: not every ticket was saved: something else has taken the place of r"

// Returns what a drill that has ended said on standard error.
fn warnings(run: HostProcess) -> List<Text> {
  said = run.terminal_output().split_text("table-order:").map(part => "{part.cut('\r').0}")
  said[1..].map(words => "table-order:{words}")
}

fn report() -> Text {
  printed = run_command("--record r --report")
  expect printed.exit_code == 0 and printed.stderr == ""
  printed.stdout
}

fn totals(missed: Int, perfect: Str) -> Text {
  "Dietary requests missed: {missed}\nPerfect tickets: {perfect}\n"
}

const after_two_tickets = """
  Dietary requests missed: 1
  Perfect tickets: 1 of 2
  Remarks lost lately:
    copies 0 of 2
    amendments 2 of 3
    switches 0 of 2
    cancellations 0 of 0
    plain orders 0 of 5
  Weak spot: amendments
  2027-01-07: dietary missed 1, perfect 1 of 2, largest perfect table 3

  """

const after_three_tickets = """
  Dietary requests missed: 4
  Perfect tickets: 1 of 3
  Remarks lost lately:
    copies 1 of 3
    amendments 3 of 4
    switches 1 of 3
    cancellations 0 of 0
    plain orders 2 of 7
  Weak spot: amendments
  2027-01-08: dietary missed 3, perfect 0 of 1, largest perfect table none
  2027-01-07: dietary missed 1, perfect 1 of 2, largest perfect table 3

  """

// ---- Helpers: the disk, on which the record is named r ----

fn files() -> Map<Text, List<u8>> { main_host().edit_disk(disk => copy disk.files) }

fn set_free_bytes(count: Int) { main_host().edit_disk(disk => disk.free_bytes = count) }

fn saved_tickets() -> Size? { record_format.parse(try read_file("r"))?.entries.size }

fn remove_record() {
  _ = main_host().edit_disk(disk => disk.files.swap_remove("r"))
}

// Sends 30 blank tickets to a new record, and returns the file.
fn long_record() -> Text {
  run = start_drill("--record r --seed 3", 3)
  press(
    run,
    blank_table(3) + blank_table(2, "n").repeat(29) + to_progress,
    "Perfect tickets: 0 of 30",
  )
  quit(run)
  saved = read_file("r") else panic("there's no record")
  expect saved.size == 7463 and report().starts_with(totals(31, "0 of 30"))
  saved
}

fn last_line_start(saved: Str) -> Size { saved.trim_end().cut_last('\n').0.size + 1 }

fn with_zeros(saved: Str, from: Size, to: Size) -> Text {
  saved[..from] + "\0".repeat(to - from) + saved[to..]
}

type Damage = zeros | letters | hole

// ---- Everyday use, and the report ----

test "the example in README.md runs as shown" {
  scenarios.run(main.main, autostart: false, () => {
    run = start_drill("--seed 3", 3)
    said = [
      "“The chow mein, without peanuts and with extra egg, please. I'm allergic.”",
      "“Ooh, I'll have the same as hers, but with extra noodles.”",
      "“Oh, and make mine without garlic.”",
      "“Could I get the soba, vegetarian? I don't eat meat.”",
      "“Is it too late to have the pho instead? Keep the rest as it is.”",
    ]

    for at, words in said {
      press(run, " ", "Remark {at + 1} of 5")
      expect unwrapped(screen(run)).contains(words)
    }

    press(run, " cm np xe ng\rso vg\rph xe xn\r\r", "Mistake 1 of 1")
    for shown in [
      "You missed a dietary request. Dishes 3/3 · Changes 6/7 · The next table shrinks to 2 seats.",
      "DIETARY Farid (seat 3) wanted NP no peanuts, and you left it off",
      "Remark 1: Mei (seat 1) {said[0]} Remark 2: Farid (seat 3), nodding at Mei (seat 1) {said[1]}",
    ] {
      expect unwrapped(screen(run)).contains(shown)
    }

    quit(run)
  })
}

test "without --record, Progress has this run's tickets, and no file is written" {
  scenarios.run(main.main, autostart: false, () => {
    before = files()
    run = start_drill("--seed 3", 3)
    press(run, first_table + second_table + to_progress, "Perfect tickets: 1 of 2")
    expect not screen(run).contains("Not saved")
    quit(run)
    expect files() == before
  })
}

test "a run starts at the size that the record's last review announced" {
  scenarios.run(main.main, autostart: false, () => {
    run = after_first_ticket()
    quit(run)
    quit(start_drill("--record r --seats 3", 3))
    quit(start_drill("--record r", 4))
    expect saved_tickets() == 1
  })
}

test "a trainer follows two days of training, through a kill" {
  scenarios.run(main.main, autostart: false, () => {
    move_clock(day * -53)  // The machine starts on 2027-03-01.
    run = start_drill("--record r --seed 3", 3)
    press(run, first_table + second_table + to_progress, "Weak spot")
    for line in after_two_tickets.lines() { expect screen(run).contains("│ {line} ") }
    before = files()
    expect report() == after_two_tickets and files() == before

    press(run, to_ticket(3, "p") + "zz\r\r\r\r", "Not sent")
    run.signal(:kill)
    expect run.wait_for_exit(1s) is not none and report() == after_two_tickets

    move_clock(day)
    next_day = start_drill("--record r --seats 3 --seed 3", 3)
    press(next_day, blank_table(3), "Mistake 1 of 10")
    quit(next_day)
    expect next_day.terminal_output()
      .replace("\r", "")
      .ends_with("Dietary requests missed: 3\nPerfect tickets: 0 of 1\nDishes 0/3 · Changes 0/7\n")
    expect report() == after_three_tickets
  })
}

test "a ticket has the local date on which it was marked" {
  scenarios.run(main.main, autostart: false, () => {
    (zone, dates) = each(("HST10", "2027-03-01 2027-02-28"), ("Nowhere/Land", "2027-03-01"))
    run = start_drill("TZ={zone} --record r --seed 3", 3)
    press(run, first_table, "A perfect ticket!")
    move_clock(2h)  // From 09:00 UTC, that's past midnight in Hawaii.
    press(run, second_table, "You missed")
    quit(run)
    expect report().lines()[9..].map(line => line.cut(':').0).join(" ") == dates
  })
}

test "--report needs a record, and changes nothing" {
  scenarios.run(main.main, autostart: false, () => {
    write_file("r", "")
    write_file("hello", "hello")
    before = files()
    expect report() == "No tickets yet.\n"
    (arguments, code) =
      each(("", 2), ("--record missing", 1), ("--record hello", 1), ("--record .", 1))
    refused = run_command("--report {arguments}")
    expect refused.exit_code == code and refused.stdout == "" and refused.stderr != ""
    expect files() == before
  })
}

test "--report makes no use of --seats and --seed, but refuses a wrong value" {
  scenarios.run(main.main, autostart: false, () => {
    quit(after_first_ticket())
    before = files()
    expect run_command("--record r --report --seats 8 --seed 9")
      == CommandResult { exit_code: 0, stdout: report() }
    wrong_option = "table-order: --seats must be 2 to 8 (see --help)\n"
    expect run_command("--record r --report --seats 9")
      == CommandResult { exit_code: 2, stderr: wrong_option }
    expect files() == before
  })
}

// ---- A file that can't be used ----

test "a file that can't be used stops the drill from starting, and nothing changes" {
  scenarios.run(main.main, autostart: false, () => {
    write_file("hello", "hello")
    write_file("locked", record_format.header)
    write_file("folder/file", "")
    main_host().edit_disk(disk => disk.denied = ["locked"])
    other = start_drill("--record r", 3)
    before = files()
    (name, reason) = each(
      ("hello", "isn't a trainee's record"),
      ("nowhere/r", "no such file or folder"),
      ("locked", "denied"),
      ("folder", "folder"),
      ("r", "in use by another drill"),
    )

    refused = run_command("--record {name}")
    expect refused.exit_code == 1 and refused.stdout == "" and refused.stderr.contains(reason)
    expect files() == before
    quit(other)
  })
}

test "of two drills that start together, just one gets the record" {
  scenarios.run(main.main, autostart: false, () => {
    runs = simulate(only: [], () => {
      both = [0, 1].map(_ => start_command("--record r --seed 3", has_terminal: true))
      expect becomes_true(5m, () => both.all(run => has_started_or_ended(run)))
      both
    })

    expect runs.count(run => run.exit_code() == 1) == 1
    winner = runs.first_where(run => run.exit_code() is none) else panic("neither started")
    press(winner, first_table, "A perfect ticket!")
    quit(winner)
    expect saved_tickets() == 1
  })
}

// ---- Failed saves and power cuts ----

test "on a full disk the drill goes on, and the next ticket saves both" {
  scenarios.run(main.main, autostart: false, () => {
    run = after_first_ticket()
    set_free_bytes(each(0, 30))
    press(run, second_table, "Not saved")
    expect screen(run).contains("You missed a dietary request.") and saved_tickets() == 1

    set_free_bytes(1_000_000)
    press(run, blank_table(3, "n") + to_progress, "Perfect tickets: 1 of 3")
    expect not screen(run).contains("Not saved") and saved_tickets() == 3
    quit(run)
    expect saved_tickets() == 3
  })
}

test "quitting saves what wasn't saved, or says that it couldn't" {
  scenarios.run(main.main, autostart: false, () => {
    run = start_drill("--record r --seed 3", 3)
    set_free_bytes(0)
    press(run, first_table, "Not saved")
    has_room = each(true, false)
    if has_room { set_free_bytes(1_000_000) }
    if each(true, false) { quit(run) } else { run.signal(:term) }
    expect run.wait_for_exit(1s) is not none
    expect saved_tickets() == if has_room { 1 } else { 0 }
    expect run.terminal_output().contains("not every ticket was saved") != has_room
  })
}

test "whatever fails, the record opens, with each ticket that was shown as saved, once" {
  scenarios.run(main.main, autostart: false, () => {
    (run, shown_as_saved) = simulate(() => {
      started = start_command("--record r --seed 3", has_terminal: true)
      expect becomes_true(5m, () => has_started_or_ended(started))
      var count = 0
      for at, (keys, headline) in [(first_table, "A perfect"), (second_table, "You missed")] {
        if started.exit_code() is none { started.type_text(keys) }
        is_shown = becomes_true(10s, () => screen(started).contains(headline))
        if is_shown and not screen(started).contains("Not saved") { count = at + 1 }
      }

      (started, count)
    })

    if run.exit_code() is none { run.signal(:kill) }
    power_loss()

    // The next run adds its own ticket to those.
    next = start_drill("--record r --seats 2", 2)
    press(next, blank_table(2), "Mistake 1 of")
    quit(next)
    contents = record_format.parse(read_file("r") else "") else panic("it isn't a record")
    sizes = contents.entries.map(entry => Int(entry.seats))
    expect sizes.size > shown_as_saved and sizes == [3, 4][..sizes.size - 1] + [2]
  })
}

// ---- A record that was damaged between runs ----

test "a last ticket counts without its newline, and the next goes on a line of its own" {
  scenarios.run(main.main, autostart: false, () => {
    saved = long_record()
    write_file("r", saved.trim_end())
    expect report().starts_with(totals(31, "0 of 30"))
    for sends in [false, true] {
      expect read_file("r") == saved.trim_end()
      run = start_drill("--record r --seed 3", 2)
      if sends { press(run, blank_table(2), "Mistake 1 of") }
      quit(run)
      expect not run.terminal_output().contains("table-order:")
    }

    expect report().contains("Perfect tickets: 0 of 31\n")
    expect read_file("r")?.starts_with(saved) == true
  })
}

test "the report and the drill both say that an unfinished end was left out" {
  scenarios.run(main.main, autostart: false, () => {
    saved = long_record()
    last = last_line_start(saved)
    for damaged in [with_zeros(saved, last, last + 100), saved[..saved.size - 100]] {
      write_file("r", damaged)
      printed = run_command("--record r --report")
      expect printed.exit_code == 0 and printed.stdout.starts_with(totals(29, "0 of 29"))
      expect printed.stderr == "{left_out}\n"

      for sends in [false, true] {
        expect read_file("r") == damaged
        run = start_drill("--record r --seed 3", 2)
        if sends { press(run, blank_table(2), "Mistake 1 of") }
        quit(run)
        expect run.terminal_output().count(left_out) == 1
      }

      expect report().contains("Perfect tickets: 0 of 30\n")
    }
  })
}

test "a record with zeros over several of its last tickets is refused, and left as it was" {
  scenarios.run(main.main, autostart: false, () => {
    saved = long_record()
    last = last_line_start(saved)
    for damaged in [with_zeros(saved, 4096, saved.size), with_zeros(saved, last - 512, last)] {
      write_file("r", damaged)
      for arguments in ["--record r --report", "--record r"] {
        expect run_command(arguments) == not_a_record
        expect read_file("r") == damaged
      }
    }
  })
}

test "however a record is damaged, no ticket is lost without a word, nor more than a line's worth" (
  damage: Damage,
  size: u16,
  spared: u8,
) {
  scenarios.run(main.main, autostart: false, () => {
    // Its lines all differ in length.
    saved = helpers.record_text(List.filled_by(9, at => helpers.entry(at + 1, remarks: at + 4)))
    to = saved.size - spared
    from = to - size % to
    damaged = match damage {
      :zeros => with_zeros(saved, from, to)
      :letters => saved[..from] + "x".repeat(to - from) + saved[to..]
      :hole => saved[..from] + "\0" + saved[to..]
    }

    write_file("r", damaged)
    printed = run_command("--record r --report")
    expect read_file("r") == damaged and (printed.stderr == "") == (damaged == saved)
    if printed.exit_code == 0 {
      count = (printed.stdout.lines().get(1) else "").words().last()?.to_int() else 0
      counted = saved.lines()[..=count].sum(line => line.size + 1)
      expect damaged.size - counted <= 617
    }
  })
}

test "a last ticket counts with a zero in place of its newline, and the next save mends that" {
  scenarios.run(main.main, autostart: false, () => {
    quit(after_first_ticket())
    saved = read_file("r") else ""
    write_file("r", saved.trim_end() + "\0")
    printed = run_command("--record r --report")
    expect printed.exit_code == 0 and printed.stdout.starts_with(totals(0, "1 of 1"))
    expect printed.stderr == "{left_out}\n"

    run = start_drill("--record r --seed 3", 4)
    press(run, blank_table(4), "Mistake 1 of")
    quit(run)
    expect warnings(run) == [left_out] and read_file("r")?.starts_with(saved) == true
    expect report().contains("Perfect tickets: 1 of 2\n")
  })
}

// ---- A record that loses tickets during a run is restored ----

test "quitting restores a record that was removed or cut, even if no ticket was sent in that run" {
  scenarios.run(main.main, autostart: false, () => {
    var run = after_first_ticket()
    if each(false, true) {
      quit(run)
      run = start_drill("--record r --seed 3", 4)
    }

    if each(true, false) {
      remove_record()
    } else {
      write_file("r", (read_file("r") else "")[..99])
    }

    quit_any_way(run)
    expect warnings(run).is_empty() and report().starts_with(totals(0, "1 of 1"))
  })
}

test "quitting restores the tickets that an older copy lacks" {
  scenarios.run(main.main, autostart: false, () => {
    run = after_first_ticket()
    older = read_file("r") else ""
    press(run, blank_table(4, "n"), "Mistake 1 of")
    write_file("r", older)
    quit(run)
    expect warnings(run).is_empty() and report().starts_with(totals(3, "1 of 2"))
  })
}

test "quitting restores a record that's cut in its header, which the report refuses" {
  scenarios.run(main.main, autostart: false, () => {
    run = after_first_ticket()
    saved = read_file("r") else ""
    write_file("r", saved[..10])
    expect run_command("--record r --report") == not_a_record
    quit(run)
    expect warnings(run).is_empty() and read_file("r") == saved
  })
}

// ---- Anything else in its place is left alone ----

test "something else in the record's place is left alone, even at the same size" {
  scenarios.run(main.main, autostart: false, () => {
    ben = start_drill("--record ben --seed 3", 3)
    press(ben, to_ticket(3) + "cm xe ng\rso vg\rph np xe xn\r\r", "You missed")
    quit(ben)
    ana = start_drill("--record r --seed 3", 3)
    press(ana, to_ticket(3) + "cm np xe ng\rso vg\rph np xe\r\r", "Mistake 1 of")
    (his, hers) = (read_file("ben") else "", read_file("r") else "")
    expect his.size == 305 and hers.size == 305

    other = each(his, "x".repeat(305), "hello")
    write_file("r", other)
    press(ana, blank_table(3, "n"), "Not saved")
    is_put_back = each(false, true)
    if is_put_back { write_file("r", hers) }
    quit(ana)
    if is_put_back {
      expect warnings(ana).is_empty() and report().starts_with(totals(5, "0 of 2"))
    } else {
      expect warnings(ana) == [replaced] and read_file("r") == other
    }
  })
}

test "quitting says that something else has taken the record's place" {
  scenarios.run(main.main, autostart: false, () => {
    run = after_first_ticket()
    write_file("r", "hello")
    quit_any_way(run)
    expect warnings(run) == [replaced] and read_file("r") == "hello"
  })
}

test "quitting leaves alone a copy that a second drill has added to" {
  scenarios.run(main.main, autostart: false, () => {
    run = after_first_ticket()
    saved = read_file("r") else ""
    remove_record()
    write_file("r", saved)
    second = start_drill("--record r --seats 2", 2)
    press(second, blank_table(2), "Mistake 1 of")
    before = read_file("r")
    for ending in each([run, second], [second, run]) {
      quit(ending)
      expect warnings(ending).is_empty() and read_file("r") == before and saved_tickets() == 2
    }
  })
}

test "quitting leaves alone a line after my tickets, though the record is refused until it's gone" {
  scenarios.run(main.main, autostart: false, () => {
    run = after_first_ticket()
    saved = read_file("r") else ""
    write_file("r", saved + "hello\n")
    quit(run)
    expect warnings(run).is_empty() and read_file("r") == saved + "hello\n"
    expect run_command("--record r --report") == not_a_record
    write_file("r", saved)
    expect report().starts_with(totals(0, "1 of 1"))
  })
}
