// Typing a ticket. Dittos are in dittos.tests, and what's kept in sight is in scrolling.tests.
import ./app { App }
import ./keyboard { backspace, down, paste, up }
import ./player { at_sample_ticket, at_ticket, unwrapped }

// ---- Typing, and the words beside a line ----

test "the seats and the codes can be typed in any order" {
  keys = each(
    "PH XE\rRA NP XE\r\r\r",
    "xe,ph\tnp xe ra\t\t\r",
    "2xe ra 1xe ph2np3\r\r",
    "{down}np ra xe{up}{up}ph xe{down.repeat(4)}\r",
    "09ph xc{backspace}e\rra np xe\r\r\r",
  )

  var trainee = at_sample_ticket(each((80, 24), (50, 10)))
  expect trainee.press(keys).contains("Dishes 3/3 · Changes 3/3")
}

test "a line is read back as it's typed, and half a code isn't a slip until it's left" {
  var trainee = at_sample_ticket()
  screen = trainee.press("np ra x")
  expect screen.contains("ramen, no peanuts") and not screen.contains("isn't on the menu")
  expect trainee.press("\r").contains("x isn't on the menu")
}

test "a long order is read back whole" {
  var trainee = at_sample_ticket()
  screen = unwrapped(trainee.press("cm ns xn xc"))
  expect screen.contains("chow mein, no shellfish, extra chili, extra noodles")
}

test "a digit that's pasted on a line with no ditto stays there" {
  var trainee = at_ticket(App.new(3, 3))
  _ = trainee.press("ra {paste("2")} np")
  expect trainee.draft().lines == ["ra 2 np", "", ""]
}

// ---- Sending ----

test "a code that's typed after the last seat neither sends the ticket nor skips its review" {
  var trainee = at_sample_ticket()
  expect trainee.press("ph xe\rra xe\r\r np").contains("Kitchen ticket")
  expect trainee.press("2 np\r\r\r").contains("A perfect ticket!")
}

test "nothing that's typed sends the ticket, wherever the focus is" {
  var trainee = at_sample_ticket()
  _ = trainee.press("\t".repeat(each(0..=3)) + "{Char(u8(each(32..127)))}")
  expect trainee.state.stage is :writing(_)
}

// ---- Slips ----

test "a ticket with a slip isn't marked until it's mended" {
  var trainee = at_sample_ticket()
  screen = trainee.press("ph xe\rra np xe ud\r\r\r")
  expect screen.contains("Not sent. Check seat 2.") and screen.contains("only one dish")
  expect not trainee.press("{backspace}{backspace}").contains("Not sent")
  expect trainee.press("\r\r\r").contains("Dishes 3/3 · Changes 3/3")
}

test "a ticket that's refused for half a code says so" {
  var trainee = at_sample_ticket()
  screen = trainee.press("ph x\r\r\r\r")
  expect screen.contains("Not sent. Check seat 1.") and screen.contains("x isn't on the menu")

  // Once it's mended, half a code is just half a code again.
  mended = trainee.press("e n")
  expect not mended.contains("Not sent") and not mended.contains("isn't on the menu")
}

test "a refusal shows the seat and the reason, wherever the slip is in its line" {
  seat = each(0, 2)
  line = List.filled_by(3, _ => "{each("ra", "np", "x", "é", " ", ",")}").join("")
  var trainee = at_sample_ticket()
  screen = unwrapped(trainee.press("{seat + 1}{line}3\r\r"))
  _ = ticket.read_seat([line], 0) catch slip {
    expect screen.contains("Not sent. Check seat {seat + 1}.") and screen.contains(slip.message())
    return
  }

  expect trainee.state.stage is :reviewing(_)
}

test "a narrow screen says why a ticket wasn't sent" {
  var trainee = at_sample_ticket((30, 12))
  screen = unwrapped(trainee.press("ph xe\rra zz\r\r\r"))
  expect screen.contains("zz isn't on the menu") and screen.contains("Not sent. Check seat 2.")
}

// ---- Layout ----

test "the largest ticket fits with the whole menu, and without the talk" {
  var trainee = at_ticket(App.new(8, 1))
  screen = unwrapped(trainee.press(""))
  for seat, diner in trainee.state.party.diners {
    expect screen.contains("{seat + 1} {diner.title}")
  }

  expect screen.contains("Send to the kitchen") and screen.contains("CM chow mein")
  for line in trainee.state.party.lines { expect not screen.contains(line.words) }
}

test "a change of layout keeps the lines and the place" {
  var trainee = at_sample_ticket()
  _ = trainee.press("ph xe\rra")
  trainee.session.resize((30, 12))
  expect unwrapped(trainee.press(" np")).contains("2 Omar ra np ramen, no peanuts")
  trainee.session.resize((80, 24))
  expect trainee.press(" xe\r\r\r").contains("A perfect ticket!")
}

test "a ditto's words and the help on dittos can be read, down to 30 by 12" {
  var trainee = at_ticket(App.new(3, 3), (each(30..=80), 12))
  screen = unwrapped(trainee.press("cm np xe ng\rso vg\r=1 ph xn -ng"))
  expect screen.contains("pho, no peanuts, extra egg, extra noodles")
  expect trainee.can_read(how_to_ditto)
}
