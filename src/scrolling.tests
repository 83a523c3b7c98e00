// What's in sight on a ticket that's taller than its screen.
import ./app { App }
import ./keyboard {
  Key, ScrollingKey, backspace, clear_line, down, end, home, page_down, page_up, paste, up,
  wheel_down,
}
import ./player { Columns, Player, at_ticket, unwrapped }
import ./talk { Seat }
import ./ticket

fn at_full_ticket(size: (Int, Int)) -> Player {
  var trainee = at_ticket(App.new(8, 3), size)
  _ = trainee.press("cm np xe ng" + "\r=1".repeat(7))
  trainee
}

fn focused_seat(trainee: Player) -> Seat? {
  List.filled_by(8, seat => trainee.session.focused_name() == "seat {seat}").find(true)
}

// The line has to be followed by all of its words, or else be on the top row.
fn expect_in_sight(edit trainee: Player, seat: Seat) {
  rows = trainee.press("").lines().map(row => unwrapped(row))
  draft = trainee.draft()
  words = {
    ticket.read_seat(draft.lines_to_read_back(seat), seat)?.in_words()
      else "waiting for another seat"
  } catch slip {
    slip.message()
  }

  label = "{seat + 1} {trainee.state.party.name_at(seat)}"
  at = rows.find_where(row => row.starts_with(label)) else panic("the line is out of sight")
  expect at == 1 or rows[at..].join("").replace(" ", "").contains(words.replace(" ", ""))
}

// ---- The current line and its words are brought into sight ----

test "on a small screen, the words of the line that's being typed are in sight" {
  var trainee = at_ticket(App.new(8, 3), each((30, 12), (40, 20)))
  _ = trainee.press("cm np xe ng")
  for seat in 1..8 {
    line = "{seat + 1} {trainee.state.party.name_at(seat)} =1 ph"
    screen = unwrapped(trainee.press("\r=1 ph"))
    expect screen.contains("{line} pho, no peanuts, extra egg, no garlic")
  }

  expect unwrapped(trainee.press(" zz")).contains("8 Omar =1 ph zz zz isn't on the menu")
  expect trainee.can_read("NG no garlic") and not trainee.press("").contains("Omar")
  screen = unwrapped(trainee.press(backspace))
  expect screen.contains("8 Omar =1 ph z pho, no peanuts, extra egg, no garlic")
}

test "every move and edit brings the line and its words into sight" (
  keys: List<ScrollingKey>,
  columns: Columns,
  extra_rows: u8,
) {
  var trainee = at_full_ticket((columns, 12 + extra_rows % 10))
  for key in keys.first_items(20) {
    before = trainee.draft().lines
    _ = trainee.press(key.bytes)
    if trainee.state.stage is :reviewing(_) { return }
    if focused_seat(trainee) is some(seat) {
      if key.is_move() or trainee.draft().lines != before { expect_in_sight(edit trainee, seat) }
    } else {
      expect trainee.session.focused_name() == "send"
    }
  }
}

test "a jump after paging shows the words, even from the same seat" {
  var trainee = at_full_ticket(each((30, 12), (62, 12)))
  _ = trainee.press(each("", "{clear_line}cm np xe ng") + each(page_up, page_down).repeat(3))
  seat = each(0, 4, 7)
  _ = trainee.press("{seat + 1}")
  expect focused_seat(trainee) == seat
  expect_in_sight(edit trainee, seat)
}

test "a reason that's too long for the screen starts right below its line, at the top" {
  var trainee = at_full_ticket((30, 12))
  rows = trainee.press(" " + paste("z".repeat(each(190, 400)))).lines().map(row => copy row)
  expect rows[1].contains("8 Omar") and rows[2..9].all(row => row.contains("zzz"))
}

test "a resize brings the line and its words into sight, and typing goes on there" {
  var trainee = at_ticket(App.new(8, 3))
  _ = trainee.press("cm np xe ng8=1 ph")
  trainee.session.resize((30, 12))
  expect unwrapped(trainee.press("")).contains("8 Omar =1 ph pho, no peanuts, extra egg, no garlic")
  screen = unwrapped(trainee.press(" xn"))
  expect screen.contains("8 Omar =1 ph xn pho, no peanuts, extra egg, extra noodles, no garlic")
}

// ---- Otherwise the screen stays where the trainee put it ----

test "a ticket opens at its top" {
  var trainee = at_ticket(App.new(8, 3), each((30, 12), (80, 20)))
  expect trainee.press("").contains("Kitchen ticket")
}

test "the screen stays where it is while the line and its words are in sight" {
  var trainee = at_full_ticket(each((30, 12), (40, 20), (80, 14)))
  for (scrolls, keys) in [
    ("", "{up}{down}"),
    (wheel_down, "{home}{end}8"),
    (wheel_down, " {backspace}"),
  ] {
    before = trainee.press(scrolls)
    expect trainee.press(keys) == before
  }
}

test "typing leaves the menu in sight, if paging to it has left the line in sight" {
  var trainee = at_ticket(App.new(8, 3), (80, 20))
  expect not trainee.press("8").contains("CM chow mein")
  expect trainee.press(page_down).contains("CM chow mein")
  screen = trainee.press("ra np")
  expect screen.contains("CM chow mein") and screen.contains("ramen, no peanuts")
}

test "paging scrolls freely, even if it arrives together with a move or an edit" {
  var trainee = at_full_ticket(each((30, 12), (40, 20)))
  screen = trainee.press(each(Key.all.filter(key => key.scrolls)).bytes + page_down.repeat(9))
  expect screen.contains("NG no garlic") and trainee.press("") == screen
  expect trainee.press("8 zz" + page_up.repeat(9)).contains("Kitchen ticket")
}
