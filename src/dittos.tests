// Typing dittos on the ticket's screen. How they're spelled out is in ticket.tests.
import ./app { App }
import ./keyboard { backspace, delete, down, home, left, right, to_ticket, up }
import ./player { Player, at_ticket, unwrapped }
import ./widgets

// Seed 3's first table wants "CM NP XE NG", "SO VG" and "PH NP XE XN".
const first_two = "cm np xe ng\rso vg\r"

// Slips and refusals are all that's red on a ticket.
fn shows_slip(edit trainee: Player, keys: Str) -> Bool {
  trainee.frame_after(keys).runs().any(row => row.any(run => run.style == widgets.wrong))
}

// ---- A ditto counts as if it were spelled out ----

test "a ditto is read back as a whole order, and reviewed in plain codes" {
  var trainee = at_ticket(App.new(3, 3))
  line = each("=1 ph xn -ng", "=1,PH,XN,-NG", "=1 ph xn -ng -gf", "-ng xn ph =1")
  screen = unwrapped(trainee.press(first_two + line))
  expect screen.contains("3 Farid {line} pho, no peanuts, extra egg, extra noodles")

  review = unwrapped(trainee.press("\r\r"))
  expect review.contains("A perfect ticket!") and review.contains("Dishes 3/3 · Changes 7/7")
  expect review.contains("Farid PH NP XE XN PH NP XE XN") and not review.contains("=")
}

test "a ditto is marked, sized, reviewed and recorded as if it were spelled out" {
  (line, plain) =
    each(("=1 ph xn -ng", "ph np xe xn"), ("=1", "cm np xe ng"), ("=1 ph xn -ng -np", "ph xe xn"))

  var trainee = at_ticket(App.new(3, 3)), other = at_ticket(App.new(3, 3))
  expect trainee.press("{first_two}{line}\r\r") == other.press("{first_two}{plain}\r\r")
  for keys in [down, down, right, right, right, "n"] {
    expect trainee.press(keys) == other.press(keys)
  }

  expect trainee.state.record.size == 1 and trainee.state.record == other.state.record
  expect trainee.state.shift == other.state.shift
}

test "a bare ditto is marked for each way in which the two orders differ" {
  var trainee = at_ticket(App.new(3, 3))
  review = unwrapped(trainee.press("{first_two}=1\r\r"))
  expect review.contains("Close: 3 mistakes on one seat.") and review.contains("stays at 3 seats")
  expect review.contains("Dishes 2/3 · Changes 6/8")
  for what in ["wanted PH pho, but you sent CM", "wanted XN", "didn't want NG"] {
    expect review.contains("Farid (seat 3) {what}")
  }

  progress = trainee.press(right.repeat(3))
  expect progress.contains("copies 1 of 1") and progress.contains("switches 1 of 1")
}

test "taking a dietary request off a ditto misses it" {
  var trainee = at_ticket(App.new(3, 3))
  review = unwrapped(trainee.press("{first_two}=1 ph xn -ng -np\r\r"))
  expect review.contains("You missed a dietary request.") and review.contains("shrinks to 2 seats")
  expect review.contains("Dishes 3/3 · Changes 6/7") and review.contains("Mistake 1 of 1")
  expect review.contains("Farid (seat 3) wanted NP")
  for at, line in trainee.state.party.lines { expect review.contains(line.words) == (at < 2) }
}

test "a ditto can name a later seat, whichever is typed first" {
  var trainee = at_ticket(App.new(3, 3))
  keys = each("3ph np xe xn1=3 cm ng -xn2so vg", "=3 cm ng -xn3ph np xe xn2so vg")
  expect trainee.press("{keys}\r\r\r").contains("A perfect ticket!")
}

test "a ditto can name a seat that has a ditto" {
  var trainee = at_ticket(App.new(3, 3))
  expect trainee.press("{first_two}=1 ph xn -ng\r\r" + to_ticket(4, "n")).contains("Kitchen ticket")
  review = trainee.press("cm gf\r=1 ph\rso vg xc\r=2 cm xc -gf\r\r")
  expect review.contains("A perfect ticket!") and review.contains("Dishes 4/4 · Changes 5/5")
}

// ---- What a digit does ----

test "a digit belongs to a ditto just when the cursor is right after its =" {
  (keys, lines) = each(
    ("=11ra", "ra||=1"),
    ("=12ra", "|ra|=1"),
    ("=139 ra", "||=1 ra"),
    ("= 1ra", "ra||= "),
    ("=1 ph2ra3 xn", "|ra|=1 ph xn"),
    ("=2{backspace}1", "||=1"),
    ("=2{left}1{delete}", "||=1"),
    ("ph{home}=1 ", "||=1 ph"),
    ("={left}1ra", "ra||="),
    ("=\r1ra", "ra||="),
    ("=\r\r1", "||=1"),
  )

  var trainee = at_ticket(App.new(3, 3), each((80, 24), (30, 12)))
  _ = trainee.press("3{keys}")
  expect trainee.draft().lines.join("|") == lines
}

test "a jump from a line with a ditto leaves its cursor at the end" {
  var trainee = at_ticket(App.new(3, 3))
  _ = trainee.press("cm np xe ng3=1 ph{home}2so vg3 xn -ng")
  expect trainee.draft().lines[2] == "=1 ph xn -ng"
  review = trainee.press("\r\r")
  expect review.contains("A perfect ticket!") and review.contains("Dishes 3/3 · Changes 7/7")
}

// ---- Slips ----

test "a slip in a ditto stops the ticket, gives its reason and costs nothing" {
  (line, reason) = each(
    ("=", "= isn't a seat from =1 to =3"),
    ("=0", "=0 isn't a seat from =1 to =3"),
    ("=4", "=4 isn't a seat from =1 to =3"),
    ("=3", "=3 leads back to this seat"),
    ("=1 =2", "a seat gets only one ditto"),
    ("=1 -cm", "-cm doesn't name a change"),
    ("=1 -zz", "-zz doesn't name a change"),
    ("=1 -n", "-n doesn't name a change"),
    ("=1 -", "- doesn't name a change"),
    ("=1 ph ra", "a seat gets only one dish"),
    ("ph np xe xn -ng", "- needs a ditto on its line"),
  )

  // On the small screen, a long line scrolls sideways.
  (size, shown) = each(((80, 24), line), ((30, 12), line.last_bytes(14)))
  var trainee = at_ticket(App.new(3, 3), size)
  screen = unwrapped(trainee.press("{first_two}{line}\r\r"))
  expect screen.contains("Not sent. Check seat 3.") and screen.contains("3 Farid {shown} {reason}")
  expect trainee.draft().lines == ["cm np xe ng", "so vg", line]
  expect trainee.state.shift.tickets == 0 and trainee.state.record.is_empty()
  expect trainee.press(backspace.repeat(line.size) + "=1 ph xn -ng\r\r")
    .contains("A perfect ticket!")
}

test "each seat in a circle says so, and one that leads into it waits" {
  var trainee = at_ticket(App.new(3, 3))
  screen = unwrapped(trainee.press("=2\r=3\r=2\r\r"))
  expect screen.contains("Not sent. Check seat 2.") and screen.count("leads back") == 2
  expect screen.contains("=2 waiting for another seat")

  mended = trainee.press("3{backspace}{backspace}ud xc")
  expect not mended.contains("Not sent") and mended.count("udon, extra chili") == 3
}

// ---- Codes that are half typed ----

test "no slip is shown while a ditto is typed a key at a time" {
  var trainee = at_ticket(App.new(3, 3), each((80, 24), (30, 12), (30, 40)))
  _ = trainee.press(first_two)
  for key in "=1 ph xn -ng".chars { expect not shows_slip(edit trainee, "{key}") }
}

test "half a ditto or half a - code is a slip once it's left" {
  var trainee = at_ticket(App.new(3, 3))
  expect not shows_slip(edit trainee, first_two + each("=", "-ng =", "=1 =", "=1 -", "=1 -n"))
  expect shows_slip(edit trainee, each(" ", ",", "\r", up))
}

test "a ditto or a - code can be retyped in the middle of its line, with no slip shown" {
  var trainee = at_ticket(App.new(3, 3))
  _ = trainee.press("{first_two}=2 -vg ph xn{home}{right}{right}")
  for keys in [backspace, "1", right.repeat(4), backspace, backspace, "n", "g"] {
    expect not shows_slip(edit trainee, keys)
  }

  expect unwrapped(trainee.press("")).contains("=1 -ng ph xn pho, no peanuts, extra egg, extra")
}

test "a - that's put before a whole code is read back at once" {
  var trainee = at_ticket(App.new(3, 3))
  screen = unwrapped(trainee.press("{first_two}=1 np{left}{left}-"))
  expect screen.contains("=1 -np chow mein, extra egg, no garlic")
}

test "a ditto follows the seat that it names, even through half a code" {
  var trainee = at_ticket(App.new(3, 3))
  expect trainee.press("3=11ud xc n").count("udon, extra chili") == 2
  expect trainee.press("p").count("udon, no peanuts, extra chili") == 2
}
