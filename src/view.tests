import codec
import random
import sha256
import ./difficulty { TableSize }
import ./keyboard {
  Key, WanderingKey, backspace, blank_table, down, escape, page_down, right, send_blank, to_ticket,
}
import ./listener { Note, listen }
import ./menu { Change, Dish, Order }
import ./party { Party }
import ./player { Columns, Player, Rows, at_ticket, unwrapped }
import ./script

test "the first screen gives the rules and every code" {
  var trainee = Player.new(App.new(3, 1))
  screen = trainee.press("")
  expect screen.contains("A copy is the order as it stood")
  for dish in Dish.all { expect screen.contains("{dish.code} {dish.label}") }
  for change in Change.all { expect screen.contains("{change.code} {change.label}") }
}

test "Space brings each remark, whole and by itself, and then the talk disappears" {
  size = each((80, 24), (64, 20), (50, 12), (30, 12))
  var trainee = Player.new(App.new(8, u64(each(0..10))), size)
  guests = copy trainee.state.party
  for line in guests.lines {
    screen = unwrapped(trainee.press(" "))
    expect screen.contains("“{line.words}”") and screen.count("“") == 1
    expect screen.contains("{guests.name_at(line.seat)} (seat {line.seat + 1})")
    if line.nods_at is some(other) { expect screen.contains("nodding at {guests.name_at(other)}") }
  }

  expect not trainee.press(" ").contains("“")
}

test "Esc quits" {
  var trainee = Player.new(App.new(3, 1))
  _ = trainee.press(" ".repeat(each(0, 1, 20)))
  _ = trainee.press(escape)
  expect trainee.session.has_quit()
}

// Plays a table by reading only the screen, and returns the review.
fn serve_perfectly(edit trainee: Player, seats: Size) -> Text {
  var pad = List.filled(seats, Note {}), screen = trainee.press("")
  while not screen.contains("Kitchen ticket") {
    named = screen.split_text("(seat ").map(part => part.first_bytes(1)).filter_map(n => n.to_int())
    nods_at: Size? = if named.size > 1 { named[1] - 1 } else { none }
    listen(edit pad, named[0] - 1, nods_at, unwrapped(screen))
    screen = trainee.press(" ")
  }

  trainee.press(pad.map(note => note.line()).join("\r") + "\r\r")
}

test "a perfect memory takes the table from two seats to eight" {
  var trainee = Player.new(App.new(2, 7))
  var screen = trainee.press(" ")
  for table_number, seats in [2, 3, 4, 5, 6, 7, 8, 8] {
    expect screen.contains("Table {table_number + 1} · {seats} seats")
    review = serve_perfectly(edit trainee, seats)
    expect review.contains("A perfect ticket!")
    expect review.contains(
      if seats < 8 { "grows to {seats + 1} seats" } else { "stays at 8 seats" }
    )
    screen = trainee.press("n")
  }

  shift = trainee.state.shift
  expect (shift.tickets, shift.perfect, shift.dietary_missed) == (8, 8, 0)
  expect shift.score.dishes.right == 43 and shift.score.changes.right == shift.score.changes.total
}

test "a poor ticket shrinks the next table, and is counted once" {
  var trainee = player.at_sample_ticket()
  expect trainee.press("\r\r\r\r\r\r  ").contains("The next table shrinks to 2 seats.")
  expect trainee.press("n").contains("Table 2 · 2 seats")
  shift = trainee.state.shift
  expect (shift.tickets, shift.perfect, shift.dietary_missed) == (1, 0, 1)
  expect shift.score.summary() == "Dishes 1/3 · Changes 0/3"
}

test "the next table has the size that the review announced" {
  seats = each(2..=8)
  (wrong_seats, step) = each((0, 1), (1, 0), (2, -1))
  var trainee = at_ticket(App.new(seats, 1))
  lines = trainee.state.party.talk.orders.map(order => order.shorthand())
  for seat, line in lines {
    spoiled = if line.contains("NG") { line.replace("NG", "") } else { line + " NG" }
    _ = trainee.press("{if seat < wrong_seats { spoiled } else { line }}\r")
  }

  next = (seats + step).clamp(2, 8)
  verb = if next > seats { "grows to" } else if next < seats { "shrinks to" } else { "stays at" }
  expect trainee.press("\r").contains("The next table {verb} {next} seats.")
  screen = trainee.press("n")
  expect screen.contains("Table 2 · {next} seats") and screen.contains("Remark 1 of")
}

test "no keys break it, on a screen of any size" (
  steps: List<WanderingKey>,
  columns: u8,
  rows: u8,
) {
  var trainee = Player.new(App.new(3, 1), (Int(columns), Int(rows) / 4))
  _ = trainee.press(Key.rest_of_talk.bytes.repeat(steps.size % 2))
  for keys in steps.first_items(30) { _ = trainee.press(keys.bytes) }
  expect not trainee.session.has_quit()
}

test "whatever is pressed, the ticket's screen is the same after two different talks" (
  steps: List<WanderingKey>,
  seed: u64,
) {
  var one = player.at_sample_ticket(), rng = random.new(seed)
  guests = Party.new(one.state.party.diners, script.invent(3, seed), edit rng)
  var other = at_ticket(App.starting_with(guests, rng))
  for keys in steps.first_items(30) {
    (seen, seen_by_other) = (one.press(keys.bytes), other.press(keys.bytes))
    if one.state.stage is :reviewing(_) { return }
    expect seen == seen_by_other
  }
}

test "the whole menu can be read on a narrow screen" {
  var trainee = Player.new(App.new(3, 1), (each(30, 40, 50), each(12, 40)))
  _ = trainee.press(each(Text(), to_ticket(3)))
  for dish in Dish.all { expect trainee.can_read("{dish.code} {dish.label}") }
  for change in Change.all { expect trainee.can_read("{change.code} {change.label}") }
}

// The library ends whatever it cuts short in an ellipsis. Only the program's title may have one.
fn expect_whole(edit trainee: Player, keys: Str) {
  var screen = trainee.press(keys)
  loop {
    expect screen.lines()[1..].all(row => not row.contains("…"))
    next = trainee.press(page_down)
    if next == screen { return }
    screen = next
  }
}

// Goes through every screen of a table, with a slip, and with `sent` on every seat.
fn expect_whole_table(seats: TableSize, seed: u64, sent: Order, size: (Int, Int)) {
  var trainee = Player.new(App.new(seats, seed), size)
  expect_whole(edit trainee, "")
  for _ in 0..=trainee.state.party.lines.size { expect_whole(edit trainee, " ") }
  expect_whole(edit trainee, "{sent.shorthand()}\r".repeat(seats) + "1 zz{seats}\r\r")
  expect_whole(edit trainee, "{backspace}{backspace}{seats}\r\r")
  expect trainee.state.stage is :reviewing(_)
  for keys in [down, down, right, right, right] { expect_whole(edit trainee, keys) }
}

test "nothing is cut short at any table, on any screen from 30 by 12" (
  seats: TableSize,
  seed: u64,
  sent: Order,
  columns: Columns,
  rows: Rows,
) {
  expect_whole_table(seats, seed, sent, (columns, rows))
}

test "nothing is cut short on the worst tickets, at each width" {
  set_time_limit(120s)
  sent = Order { dish: :chow_mein, changes: Set.of(Change.all) }
  expect_whole_table(8, 743573, each(sent, Order {}), (each(30..=80), 24))
}

test "the menu lists just the dietary requests under that heading" {
  var trainee = Player.new(App.new(3, 1), (40, 40))
  dietary = "NP no peanuts NS no shellfish GF gluten-free VG vegetarian"
  expect unwrapped(trainee.press("")).contains("Dietary requests {dietary} Other changes")
}

test "the next table comes with Caps Lock on" {
  var trainee = player.at_sample_ticket()
  expect trainee.press("PH XE\rRA NP XE\r\r\r").contains("A perfect ticket!")
  expect trainee.press("N").contains("Table 2")
}

test "a letter does the same on every screen, in capitals or not" {
  before = each(Text(), " ", to_ticket(3), to_ticket(3) + "\t\t\t", blank_table(3))
  letter = "{Char(u8(each(97..=122)))}"
  var small = Player.new(App.new(3, 1)), capital = Player.new(App.new(3, 1))
  expect small.press(before + letter).lower_ascii()
    == capital.press(before + letter.upper_ascii()).lower_ascii()
}

test "each table is a new one, even at the same size" {
  var trainee = Player.new(App.new(2, 1)), heard = Set<Text>()
  for _ in 0..5 {
    expect heard.add(trainee.state.party.lines.map(line => line.words).join(" "))
    _ = trainee.press(blank_table(2) + "n")
  }

  expect trainee.state.table_number == 6 and trainee.state.party.diners.size == 2
}

test "with no weak spot, practice isn't offered, and p does nothing" {
  var trainee = player.at_sample_ticket()
  screen = trainee.press(send_blank(3))
  expect not screen.contains("practice") and trainee.press(each("p", "P")) == screen
}

test "every page offers to practice the weak spot, and p brings a table that drills it" {
  var trainee = player.at_weak_spot(each((30, 12), (80, 24)))
  expect trainee.press("").contains("You missed a dietary request.")
  expect trainee.press(right.repeat(each(0..4))).contains("p practice amendments")

  expect trainee.press(each("p", "P")).contains("Table 3 · 3 seats")
  remarks = trainee.state.party.talk.remarks
  last_words = [0, 1, 2].filter_map(seat => remarks.last_where(remark => remark.seat == seat))
  expect remarks.size == 5 and last_words.count(remark => remark.request is :amend(_)) >= 2
}

test "below 34 columns, a review that offers practice doesn't list Esc, which still quits" {
  columns = each(33, 34)
  var trainee = player.at_weak_spot((columns, 12))
  screen = unwrapped(trainee.press(""))
  expect screen.contains("p practice amendments")
  expect screen.contains("escape quit") == (columns == 34)

  _ = trainee.press(escape)
  shift = trainee.state.shift
  expect trainee.session.has_quit()
  expect (shift.tickets, shift.perfect, shift.dietary_missed) == (2, 1, 1)
  expect shift.score.summary() == "Dishes 7/7 · Changes 11/13"
}

test "a practice table's ticket looks like any other, and is marked, sized and recorded like one" {
  var trainee = player.at_weak_spot(), other = player.at_weak_spot()
  var drilled = trainee.press(to_ticket(3, "p")), ordinary = other.press(to_ticket(3, "n"))
  for seat in 0..3 {
    drilled = drilled.replace(trainee.state.party.name_at(seat), "")
    ordinary = ordinary.replace(other.state.party.name_at(seat), "")
  }

  expect drilled.contains("Kitchen ticket") and unwrapped(drilled) == unwrapped(ordinary)

  trainee = player.at_weak_spot()
  _ = trainee.press("p")
  review = serve_perfectly(edit trainee, 3)
  expect review.contains("A perfect ticket!") and review.contains("grows to 4 seats")
  expect trainee.press(right.repeat(2)).contains("Perfect tickets: 2 of 3")
}

test "until p is used, a seed gives the tables that it gave before there was practice" {
  var words = Text()
  for seed in 0..3 {
    var trainee = Player.new(App.new(8, u64(seed)))
    _ = trainee.press(" ")
    for _ in 0..8 {
      guests = copy trainee.state.party
      for line in guests.lines { words.add("{guests.name_at(line.seat)}: {line.words}\n") }
      _ = trainee.press(blank_table(guests.diners.size, key: "") + "n")
    }
  }

  expect codec.hex(sha256.sha256(words)).first_bytes(16) == "fb122409f445f546"
}
