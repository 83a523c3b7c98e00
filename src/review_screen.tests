import ./app { App }
import ./player { Player, at_sample_ticket, unwrapped }

const down = "\x1b[B"
const right = "\x1b[C"
const page_down = "\x1b[6~"

// Returns the positions of the remarks that are quoted on the screen.
fn quoted(trainee: Player, screen: Str) -> List<Int> {
  lines = trainee.state.party.lines
  List
    .filled_by(lines.size, at => Int(at))
    .filter(at => unwrapped(screen).contains(lines[at].words))
}

test "a perfect ticket has nothing to replay" {
  var trainee = at_sample_ticket()
  screen = trainee.press("ph xe\rra np xe\r\r\r")
  expect screen.contains("A perfect ticket!") and not screen.contains("Replay")
}

test "the missed dietary request is first, and each mistake replays its own remarks" {
  var trainee = at_sample_ticket()
  var screen = trainee.press("xe xc\rra\rud\r\r")
  expect screen.contains("You missed a dietary request.")
  expect screen.contains("Dishes 1/3 · Changes 1/4")
  rows = screen.lines().map(line => unwrapped(line)).filter(line => line.contains("(seat"))
  expect rows[..5] == [
    "DIETARY Omar (seat 2) wanted NP no peanuts, and you left it off",
    "Dish Mei (seat 1) wanted PH pho, but you sent no dish",
    "Change Mei (seat 1) didn't want XC extra chili",
    "Change Omar (seat 2) wanted XE extra egg, and you left it off",
    "Dish Sam (seat 3) canceled, but you sent UD udon",
  ]

  replays: List<List<Int>> = [[2], [4], [0], [0, 2], [3]]
  for expected in replays {
    expect quoted(trainee, screen) == expected
    screen = trainee.press(down)
  }
}

test "carrying a later change over to a copy is pointed out" {
  var trainee = at_sample_ticket()
  screen = trainee.press("ph xe\rph np xe\r\r\r")
  expect screen.contains("Close: 1 mistake, on one seat.")
  expect screen.contains("This changed Mei's order, and not Omar's:")
  expect quoted(trainee, screen) == [0, 2, 4]
}

test "a replay that doesn't fit can be scrolled" {
  var trainee = at_sample_ticket((80, 14))
  top = trainee.press("ph xe\rph np xe\r\r\r")
  bottom = trainee.press(page_down.repeat(9))
  expect not quoted(trainee, top).has(4) and quoted(trainee, bottom).has(4)
}

test "every mistake on the worst ticket of the largest table has a replay" {
  var trainee = Player.new(App.new(8, u64(each(0..3))))
  _ = trainee.press(" ".repeat(trainee.state.party.lines.size + 1))
  var screen = trainee.press("np ns gf vg xc xe xn ng\r".repeat(8) + "\r")
  :reviewing(review) = copy trainee.state.stage else panic("the ticket wasn't sent")
  for at, _ in review.mistakes {
    expect screen.contains("Mistake {at + 1} of") and not quoted(trainee, screen).is_empty()
    screen = trainee.press(down)
  }
}

test "the ticket is shown beside the right one" {
  var trainee = at_sample_ticket()
  screen = unwrapped(trainee.press("xe ph\rra\rud\r\r{right}"))
  expect screen.contains("✓ 1 Mei PH XE PH XE ✗ 2 Omar RA NP XE RA ✗ 3 Sam nothing UD")
}

test "the whole talk can be read again, with each order as it then stood" {
  var trainee = at_sample_ticket()
  top = trainee.press("\r\r\r\r{right}{right}")
  expect top.contains("Seat 1 now has RA XE") and top.contains("Seat 2 now has RA NP XE")
  bottom = trainee.press(down.repeat(20))
  expect bottom.contains("Seat 3 now has nothing") and bottom.contains("Seat 1 now has PH XE")
}

test "a long list leaves room for the replay on a short screen" {
  var trainee = at_sample_ticket((80, 14))
  screen = trainee.press("\r\r\r\r")
  expect screen.contains("Mistake 1 of 5") and quoted(trainee, screen) == [2]
}
