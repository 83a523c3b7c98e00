import ./menu { Change, Dish }
import ./player { Player, unwrapped }

test "the first screen gives the rules and every code" {
  var trainee = Player.new(App.new(3, 1))
  screen = trainee.press("")
  expect screen.contains("A copy is the order as it stood")
  for dish in Dish.all { expect screen.contains("{dish.code} {dish.label}") }
  for change in Change.all { expect screen.contains("{change.code} {change.label}") }
}

test "Space brings each remark, whole and by itself, and then the talk disappears" {
  size = each((80, 24), (50, 12))
  var trainee = Player.new(App.new(8, u64(each(0..10))), size)
  guests = copy trainee.state.party
  for line in guests.lines {
    screen = unwrapped(trainee.press(" "))
    expect screen.contains("“{line.words}”") and screen.count("“") == 1
    expect screen.contains("{guests.name_at(line.seat)} (seat {line.seat + 1})")
  }

  expect not trainee.press(" ").contains("“")
}

test "Esc quits" {
  var trainee = Player.new(App.new(3, 1))
  _ = trainee.press(" ".repeat(each(0, 1, 20)))
  _ = trainee.press("\x1b")
  expect trainee.session.has_quit()
}
