import ./app { App }
import ./difficulty { TableSize }
import ./keyboard { down, escape, first_table, left, page_down, page_up, right, send_blank, up }
import ./player { Columns, Player, Rows, at_sample_ticket, at_ticket, unwrapped }

// Returns the positions of the remarks that are quoted on the screen.
fn quoted(trainee: Player, screen: Str) -> List<Int> {
  lines = trainee.state.party.lines
  List
    .filled_by(lines.size, at => Int(at))
    .filter(at => unwrapped(screen).contains(lines[at].words))
}

test "a perfect ticket has nothing to replay" {
  var trainee = at_sample_ticket()
  screen = trainee.press("ph xe\rra np xe\r\r\r")
  expect screen.contains("A perfect ticket!") and not screen.contains("Replay")
  expect trainee.press(left).contains("None at all.")
}

test "the missed dietary request is first, and each mistake replays its own remarks" {
  var trainee = at_sample_ticket()
  var screen = trainee.press("xe xc\rra\rud\r\r")
  expect screen.contains("You missed a dietary request.")
  expect screen.contains("Dishes 1/3 · Changes 1/4")
  rows = screen.lines().map(line => unwrapped(line)).filter(line => line.contains("(seat"))
  expect rows[..5] == [
    "DIETARY Omar (seat 2) wanted NP no peanuts, and you left it off",
    "Dish Mei (seat 1) wanted PH pho, but you sent no dish",
    "Change Mei (seat 1) didn't want XC extra chili",
    "Change Omar (seat 2) wanted XE extra egg, and you left it off",
    "Dish Sam (seat 3) canceled, but you sent UD udon",
  ]

  replays: List<List<Int>> = [[2], [4], [0], [0, 2], [3]]
  for expected in replays {
    expect quoted(trainee, screen) == expected
    screen = trainee.press(down)
  }
}

test "carrying a later change over to a copy is pointed out" {
  var trainee = at_sample_ticket()
  screen = trainee.press("ph xe\rph np xe\r\r\r")
  expect screen.contains("Close: 1 mistake on one seat.")
  expect screen.contains("This changed Mei's order, and not Omar's:")
  expect quoted(trainee, screen) == [0, 2, 4]
}

test "forgetting a cancellation isn't blamed on another diner who asked for the same" {
  var trainee = at_ticket(App.new(3, 334))
  var screen = trainee.press("so vg xc xn\rso vg xc xn\rso vg xn\r\r")
  expect screen.contains("Mei (seat 2) didn't want XC extra chili")
  for number in 1..=4 {
    expect screen.contains("Mistake {number} of 4") and not screen.contains("This changed")
    expect quoted(trainee, screen) == [4]
    screen = trainee.press(down)
  }
}

test "a replay that doesn't fit can be scrolled" {
  var trainee = at_sample_ticket(each((80, 12), (80, 17)))
  top = trainee.press("ph xe\rph np xe\r\r\r")
  bottom = trainee.press(page_down.repeat(9))
  expect not quoted(trainee, top).has(4) and quoted(trainee, bottom).has(4)
}

test "every mistake on the worst ticket of the largest table has a replay" {
  var trainee = at_ticket(App.new(8, u64(each(0..3))))
  var screen = trainee.press("np ns gf vg xc xe xn ng\r".repeat(8) + "\r")
  :reviewing(review) = copy trainee.state.stage else panic("the ticket wasn't sent")
  for at, _ in review.mistakes {
    expect screen.contains("Mistake {at + 1} of") and not quoted(trainee, screen).is_empty()
    screen = trainee.press(down)
  }
}

test "the ticket is shown beside the right one" {
  var trainee = at_sample_ticket()
  screen = unwrapped(trainee.press("xe ph\rra\rud\r\r{right}"))
  expect screen.contains("✓ 1 Mei PH XE PH XE ✗ 2 Omar RA NP XE RA ✗ 3 Sam nothing UD")
}

test "the whole talk can be read again, with each order as it then stood" {
  var trainee = at_sample_ticket()
  top = trainee.press(send_blank(3) + right + right)
  expect top.contains("Seat 1 now has RA XE") and top.contains("Seat 2 now has RA NP XE")
  bottom = trainee.press(down.repeat(20))
  expect bottom.contains("Seat 3 now has nothing") and bottom.contains("Seat 1 now has PH XE")
}

test "a long list leaves room for the replay on a short screen" {
  var trainee = at_sample_ticket(each((80, 14), (80, 17)))
  screen = trainee.press(send_blank(3))
  expect screen.contains("Mistake 1 of 5") and quoted(trainee, screen) == [2]
}

// The first words of a replay are there at once, and the rest of it can be scrolled to.
fn expect_readable_replays(edit trainee: Player, most: Size) {
  guests = copy trainee.state.party
  :reviewing(review) = copy trainee.state.stage else panic("the ticket wasn't sent")
  var screen = trainee.press("")
  for number, mistake in review.mistakes.first_items(most) {
    behind = replay.trail(guests.talk.remarks, mistake)
    expect screen.contains("Mistake {number + 1} of")
    expect unwrapped(screen).contains("“{guests.lines[behind[0]].words.first_bytes(12).trim()}")
    for at in behind {
      line = guests.lines[at]
      quotation = "Remark {at + 1}: {widgets.attribution(guests, line)} “{line.words}”"
      expect trainee.can_read(quotation)
    }

    screen = trainee.press(down)
  }
}

test "every replay can be read on a small screen" {
  var trainee = at_ticket(App.new(3, 3), each((80, 13), (60, 14), (50, 12), (30, 12)))
  _ = trainee.press(send_blank(3))
  expect_readable_replays(edit trainee, 10)
}

test "a replay can be read at each height, on either side of where the layout changes" {
  var trainee = at_ticket(App.new(3, 3), (each(30, 49, 50, 71, 72, 80), each(12..=20)))
  _ = trainee.press(send_blank(3))
  expect_readable_replays(edit trainee, 3)
}

test "the offer of practice doesn't push a replay's first words off a narrow screen" {
  var trainee = at_ticket(App.new(4, 0), (each(30..=50), 12))
  _ = trainee.press(send_blank(4))
  expect trainee.press("").contains("p practice plain orders")
  expect_readable_replays(edit trainee, 3)
  _ = trainee.press(escape)
  expect trainee.session.has_quit()
}

test "a replay can be read at any table, on any screen from 30 by 12" (
  seats: TableSize,
  seed: u64,
  columns: Columns,
  rows: Rows,
) {
  var trainee = at_ticket(App.new(seats, seed), (columns, rows))
  _ = trainee.press(send_blank(seats))
  expect_readable_replays(edit trainee, 3)
}

test "a small screen has the whole mistake, the warning, the score and the next size" {
  var trainee = at_sample_ticket(each((30, 12), (50, 12), (80, 12)))
  screen = unwrapped(trainee.press("ph xe\rph np xe\r\r\r"))
  summary = "Dishes 2/3 · Changes 3/3 · The next table stays at 3 seats."
  expect screen.contains("Omar (seat 2) wanted RA ramen, but you sent PH pho")
  expect trainee.can_read("This changed Mei's order, and not Omar's: Remark 5")
  expect trainee.can_read(summary)
  expect unwrapped(trainee.press(right)).contains(summary)
}

test "the keys go back as well as on, and stop at the first mistake and the last" {
  var trainee = at_sample_ticket(each((30, 12), (80, 17)))
  first = trainee.press("ph\rph np xe\r\r\r")
  expect first.contains("Mistake 1 of 2") and trainee.press(up) == first
  last = trainee.press(down)
  expect last.contains("Mistake 2 of 2") and trainee.press(down) == last
  expect trainee.press(page_down) != last and trainee.press(page_up) == last
  expect trainee.press(up) == first
}

test "either layout shows the mistakes in their proved order, each with just its own remarks" (
  seed: u64,
  sent: [Order; 3],
  is_narrow: Bool,
) {
  var trainee = at_ticket(App.new(3, seed), (if is_narrow { 40 } else { 80 }, 40))
  guests = copy trainee.state.party
  keys = sent.map(order => order.shorthand() + "\r").join("")
  var screen = unwrapped(trainee.press("{keys}\r"))
  for mistake in marking.mistakes(guests.talk.orders, sent) {
    what = complaint(mistake, guests.talk.orders[mistake.seat], sent[mistake.seat])
    row = "{widgets.diner_at(guests, mistake.seat)} {what}"
    expect screen.contains(row) and screen.contains("DIETARY {row}") == mistake.is_missed_dietary()

    var behind = replay.trail(guests.talk.remarks, mistake)
    trap = replay.mix_up(guests.talk, mistake, sent[mistake.seat].dish)
    if trap is some(at) { behind.push(at) }
    shown = screen.split_text("Remark ").filter_map(part => part.cut(':').0.to_int())
    expect shown == behind.map(at => at + 1)
    expect screen.contains("This changed") == (trap is not none)
    screen = unwrapped(trainee.press(down))
  }
}

test "a narrow screen has room for what was sent" {
  var trainee = at_sample_ticket((30, 24))
  screen = unwrapped(trainee.press("xe ph\rra\rud\r\r{right}"))
  expect screen.contains("sent") and screen.contains("✗ 3 Sam nothing UD")
}

test "a mistake is whole at any width" {
  var trainee = at_sample_ticket((each(49..=80), 24))
  screen = unwrapped(trainee.press("ph xe\rra xe\r\r\r"))
  expect screen.contains("DIETARY Omar (seat 2) wanted NP no peanuts, and you left it off")
}

test "the last page is Progress, which has the ticket just marked and can all be read" {
  var trainee = Player.new(App.new(3, 3), each((30, 12), (39, 12), (40, 12), (72, 17), (80, 24)))
  _ = trainee.press(first_table + right + right)
  expect trainee.can_read("""
    Dietary requests missed: 0
    Perfect tickets: 1 of 1
    Remarks lost lately:
      copies 0 of 1
      amendments 0 of 1
      switches 0 of 1
      cancellations 0 of 0
      plain orders 0 of 2
    Weak spot: none
    2027-01-07: dietary missed 0, perfect 1 of 1, largest perfect table 3
    """)
}

test "the arrows turn one page at a time, and its tab is lit, however many tabs fit" {
  var trainee = at_sample_ticket((each(30, 39, 40, 80), 24))
  _ = trainee.press(send_blank(3))
  turns = [(right, "Ticket"), (right, "Talk"), (right, "Progress"), (right, "Progress")]
  back = [(left, "Talk"), (left, "Ticket"), (left, "Mistakes"), (left, "Mistakes")]
  for (key, title) in turns[..] + back {
    frame = trainee.frame_after(key)
    expect ui.highlighted_text(frame).contains(title) and frame.text().contains("←→")
    expect trainee.state.stage is :reviewing(review) and review.page.title == title
  }
}

test "every page says if the save failed, under the same headline, and can still be read" {
  can_save = each(true, false)
  var trainee = player.at_weak_spot(each((30, 12), (72, 17), (80, 24)), can_save)
  pages = [
    "Remark 4: Sam (seat 2) “Oh, and make mine gluten-free. I have celiac disease.”",
    "✓ 4 Chidi CM XC CM XC",
    "Seat 2 now has PH GF",
    "2027-01-07: dietary missed 1, perfect 1 of 2, largest perfect table 3",
  ]

  var screen = trainee.press("")
  for text in pages {
    expect unwrapped(screen.lines()[1..].join(" ")).starts_with("You missed a dietary request.")
    expect screen.contains("Not saved") != can_save and screen.contains("practice amendments")
    expect trainee.can_read(text)
    screen = trainee.press(right)
  }
}

test "the ticket can be read when a long summary, the practice and a failed save all take rows" {
  var trainee = Player { ..at_ticket(App.new(8, 1), (30, 12)), can_save: false }
  var screen = trainee.press(send_blank(8) + right)
  expect screen.contains("Not saved") and screen.contains("p practice")
  for seat in 0..8 {
    row = " {seat + 1} {trainee.state.party.name_at(seat)}"
    for _ in 0..5 {
      if not screen.contains(row) { screen = trainee.press(page_down) }
    }

    expect screen.contains(row)
  }
}
