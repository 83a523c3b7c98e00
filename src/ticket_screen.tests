import ./app { App }
import ./keyboard {
  Key, ScrollingKey, backspace, clear_line, delete, down, end, home, left, page_down, page_up,
  paste, right, to_ticket, up, wheel_down,
}
import ./player { Columns, Player, at_sample_ticket, at_ticket, unwrapped }

test "the seats and the codes can be typed in any order" {
  keys = each(
    "PH XE\rRA NP XE\r\r\r",
    "xe,ph\tnp xe ra\t\t\r",
    "2xe ra 1xe ph2np3\r\r",
    "{down}np ra xe{up}{up}ph xe{down.repeat(4)}\r",
    "09ph xc{backspace}e\rra np xe\r\r\r",
  )

  var trainee = at_sample_ticket(each((80, 24), (50, 10)))
  expect trainee.press(keys).contains("Dishes 3/3 · Changes 3/3")
}

test "a line is read back as it's typed, and half a code isn't a slip until it's left" {
  var trainee = at_sample_ticket()
  screen = trainee.press("np ra x")
  expect screen.contains("ramen, no peanuts") and not screen.contains("isn't on the menu")
  expect trainee.press("\r").contains("x isn't on the menu")
}

test "a ticket with a slip isn't marked until it's mended" {
  var trainee = at_sample_ticket()
  screen = trainee.press("ph xe\rra np xe ud\r\r\r")
  expect screen.contains("Not sent. Check seat 2.") and screen.contains("only one dish")
  expect not trainee.press("{backspace}{backspace}").contains("Not sent")
  expect trainee.press("\r\r\r").contains("Dishes 3/3 · Changes 3/3")
}

test "the largest ticket fits with the whole menu, and without the talk" {
  var trainee = at_ticket(App.new(8, 1))
  screen = unwrapped(trainee.press(""))
  for seat, diner in trainee.state.party.diners {
    expect screen.contains("{seat + 1} {diner.title}")
  }

  expect screen.contains("Send to the kitchen") and screen.contains("CM chow mein")
  for line in trainee.state.party.lines { expect not screen.contains(line.words) }
}

test "a code that's typed after the last seat neither sends the ticket nor skips its review" {
  var trainee = at_sample_ticket()
  expect trainee.press("ph xe\rra xe\r\r np").contains("Kitchen ticket")
  expect trainee.press("2 np\r\r\r").contains("A perfect ticket!")
}

test "nothing that's typed sends the ticket, wherever the focus is" {
  var trainee = at_sample_ticket()
  _ = trainee.press("\t".repeat(each(0..=3)) + "{Char(u8(each(32..127)))}")
  expect trainee.state.stage is :writing(_)
}

test "a ticket that's refused for half a code says so" {
  var trainee = at_sample_ticket()
  screen = trainee.press("ph x\r\r\r\r")
  expect screen.contains("Not sent. Check seat 1.") and screen.contains("x isn't on the menu")

  // Once it's mended, half a code is just half a code again.
  mended = trainee.press("e n")
  expect not mended.contains("Not sent") and not mended.contains("isn't on the menu")
}

test "a refusal shows the seat and the reason, wherever the slip is in its line" {
  seat = each(0, 2)
  line = List.filled_by(3, _ => "{each("ra", "np", "x", "é", " ", ",")}").join("")
  var trainee = at_sample_ticket()
  screen = unwrapped(trainee.press("{seat + 1}{line}3\r\r"))
  _ = ticket.read_seat([line], 0) catch slip {
    expect screen.contains("Not sent. Check seat {seat + 1}.") and screen.contains(slip.message())
    return
  }

  expect trainee.state.stage is :reviewing(_)
}

test "a narrow screen says why a ticket wasn't sent" {
  var trainee = at_sample_ticket((30, 12))
  screen = unwrapped(trainee.press("ph xe\rra zz\r\r\r"))
  expect screen.contains("zz isn't on the menu") and screen.contains("Not sent. Check seat 2.")
}

test "a long order is read back whole" {
  var trainee = at_sample_ticket()
  screen = unwrapped(trainee.press("cm ns xn xc"))
  expect screen.contains("chow mein, no shellfish, extra chili, extra noodles")
}

test "a change of layout keeps the lines and the place" {
  var trainee = at_sample_ticket()
  _ = trainee.press("ph xe\rra")
  trainee.session.resize((30, 12))
  expect unwrapped(trainee.press(" np")).contains("2 Omar ra np ramen, no peanuts")
  trainee.session.resize((80, 24))
  expect trainee.press(" xe\r\r\r").contains("A perfect ticket!")
}

// Seed 3's first table wants "CM NP XE NG", "SO VG" and "PH NP XE XN".
const first_two = "cm np xe ng\rso vg\r"

test "a ditto is read back as a whole order, and reviewed in plain codes" {
  var trainee = at_ticket(App.new(3, 3))
  line = each("=1 ph xn -ng", "=1,PH,XN,-NG", "=1 ph xn -ng -gf", "-ng xn ph =1")
  screen = unwrapped(trainee.press(first_two + line))
  expect screen.contains("3 Farid {line} pho, no peanuts, extra egg, extra noodles")

  review = unwrapped(trainee.press("\r\r"))
  expect review.contains("A perfect ticket!") and review.contains("Dishes 3/3 · Changes 7/7")
  expect review.contains("Farid PH NP XE XN PH NP XE XN") and not review.contains("=")
}

test "a ditto is marked, sized, reviewed and recorded as if it were spelled out" {
  (line, plain) =
    each(("=1 ph xn -ng", "ph np xe xn"), ("=1", "cm np xe ng"), ("=1 ph xn -ng -np", "ph xe xn"))

  var trainee = at_ticket(App.new(3, 3)), other = at_ticket(App.new(3, 3))
  expect trainee.press("{first_two}{line}\r\r") == other.press("{first_two}{plain}\r\r")
  for keys in [down, down, right, right, right, "n"] {
    expect trainee.press(keys) == other.press(keys)
  }

  expect trainee.state.record.size == 1 and trainee.state.record == other.state.record
  expect trainee.state.shift == other.state.shift
}

test "a bare ditto is marked for each way in which the two orders differ" {
  var trainee = at_ticket(App.new(3, 3))
  review = unwrapped(trainee.press("{first_two}=1\r\r"))
  expect review.contains("Close: 3 mistakes on one seat.") and review.contains("stays at 3 seats")
  expect review.contains("Dishes 2/3 · Changes 6/8")
  for what in ["wanted PH pho, but you sent CM", "wanted XN", "didn't want NG"] {
    expect review.contains("Farid (seat 3) {what}")
  }

  progress = trainee.press(right.repeat(3))
  expect progress.contains("copies 1 of 1") and progress.contains("switches 1 of 1")
}

test "taking a dietary request off a ditto misses it" {
  var trainee = at_ticket(App.new(3, 3))
  review = unwrapped(trainee.press("{first_two}=1 ph xn -ng -np\r\r"))
  expect review.contains("You missed a dietary request.") and review.contains("shrinks to 2 seats")
  expect review.contains("Dishes 3/3 · Changes 6/7") and review.contains("Mistake 1 of 1")
  expect review.contains("Farid (seat 3) wanted NP")
  for at, line in trainee.state.party.lines { expect review.contains(line.words) == (at < 2) }
}

test "a ditto can name a later seat, whichever is typed first" {
  var trainee = at_ticket(App.new(3, 3))
  keys = each("3ph np xe xn1=3 cm ng -xn2so vg", "=3 cm ng -xn3ph np xe xn2so vg")
  expect trainee.press("{keys}\r\r\r").contains("A perfect ticket!")
}

test "a ditto can name a seat that has a ditto" {
  var trainee = at_ticket(App.new(3, 3))
  expect trainee.press("{first_two}=1 ph xn -ng\r\r" + to_ticket(4, "n")).contains("Kitchen ticket")
  review = trainee.press("cm gf\r=1 ph\rso vg xc\r=2 cm xc -gf\r\r")
  expect review.contains("A perfect ticket!") and review.contains("Dishes 4/4 · Changes 5/5")
}

fn lines_of(trainee: Player) -> List<Text> {
  :writing(draft) = trainee.state.stage else panic("the ticket was sent")
  draft.lines
}

test "a digit belongs to a ditto just when the cursor is right after its =" {
  (keys, lines) = each(
    ("=11ra", "ra||=1"),
    ("=12ra", "|ra|=1"),
    ("=139 ra", "||=1 ra"),
    ("= 1ra", "ra||= "),
    ("=1 ph2ra3 xn", "|ra|=1 ph xn"),
    ("=2{backspace}1", "||=1"),
    ("=2{left}1{delete}", "||=1"),
    ("ph{home}=1 ", "||=1 ph"),
    ("={left}1ra", "ra||="),
    ("=\r1ra", "ra||="),
    ("=\r\r1", "||=1"),
  )

  var trainee = at_ticket(App.new(3, 3), each((80, 24), (30, 12)))
  _ = trainee.press("3{keys}")
  expect lines_of(trainee).join("|") == lines
}

test "a slip in a ditto stops the ticket, gives its reason and costs nothing" {
  (line, reason) = each(
    ("=", "= isn't a seat from =1 to =3"),
    ("=0", "=0 isn't a seat from =1 to =3"),
    ("=4", "=4 isn't a seat from =1 to =3"),
    ("=3", "=3 leads back to this seat"),
    ("=1 =2", "a seat gets only one ditto"),
    ("=1 -cm", "-cm doesn't name a change"),
    ("=1 -zz", "-zz doesn't name a change"),
    ("=1 -n", "-n doesn't name a change"),
    ("=1 -", "- doesn't name a change"),
    ("=1 ph ra", "a seat gets only one dish"),
    ("ph np xe xn -ng", "- needs a ditto on its line"),
  )

  // On the small screen, a long line scrolls sideways.
  (size, shown) = each(((80, 24), line), ((30, 12), line.last_bytes(14)))
  var trainee = at_ticket(App.new(3, 3), size)
  screen = unwrapped(trainee.press("{first_two}{line}\r\r"))
  expect screen.contains("Not sent. Check seat 3.") and screen.contains("3 Farid {shown} {reason}")
  expect lines_of(trainee) == ["cm np xe ng", "so vg", line]
  expect trainee.state.shift.tickets == 0 and trainee.state.record.is_empty()
  expect trainee.press(backspace.repeat(line.size) + "=1 ph xn -ng\r\r")
    .contains("A perfect ticket!")
}

test "each seat in a circle says so, and one that leads into it waits" {
  var trainee = at_ticket(App.new(3, 3))
  screen = unwrapped(trainee.press("=2\r=3\r=2\r\r"))
  expect screen.contains("Not sent. Check seat 2.") and screen.count("leads back") == 2
  expect screen.contains("=2 waiting for another seat")

  mended = trainee.press("3{backspace}{backspace}ud xc")
  expect not mended.contains("Not sent") and mended.count("udon, extra chili") == 3
}

// Slips and refusals are all that's red on a ticket.
fn shows_slip(edit trainee: Player, keys: Str) -> Bool {
  trainee.frame_after(keys).runs().any(row => row.any(run => run.style == widgets.wrong))
}

test "no slip is shown while a ditto is typed a key at a time" {
  var trainee = at_ticket(App.new(3, 3), each((80, 24), (30, 12), (30, 40)))
  _ = trainee.press(first_two)
  for key in "=1 ph xn -ng".chars { expect not shows_slip(edit trainee, "{key}") }
}

test "half a ditto or half a - code is a slip once it's left" {
  var trainee = at_ticket(App.new(3, 3))
  expect not shows_slip(edit trainee, first_two + each("=", "-ng =", "=1 =", "=1 -", "=1 -n"))
  expect shows_slip(edit trainee, each(" ", ",", "\r", up))
}

test "a ditto or a - code can be retyped in the middle of its line, with no slip shown" {
  var trainee = at_ticket(App.new(3, 3))
  _ = trainee.press("{first_two}=2 -vg ph xn{home}{right}{right}")
  for keys in [backspace, "1", right.repeat(4), backspace, backspace, "n", "g"] {
    expect not shows_slip(edit trainee, keys)
  }

  expect unwrapped(trainee.press("")).contains("=1 -ng ph xn pho, no peanuts, extra egg, extra")
}

test "a - that's put before a whole code is read back at once" {
  var trainee = at_ticket(App.new(3, 3))
  screen = unwrapped(trainee.press("{first_two}=1 np{left}{left}-"))
  expect screen.contains("=1 -np chow mein, extra egg, no garlic")
}

test "a ditto follows the seat that it names, even through half a code" {
  var trainee = at_ticket(App.new(3, 3))
  expect trainee.press("3=11ud xc n").count("udon, extra chili") == 2
  expect trainee.press("p").count("udon, no peanuts, extra chili") == 2
}

test "a ditto's words and the help on dittos can be read, down to 30 by 12" {
  var trainee = at_ticket(App.new(3, 3), (each(30..=80), 12))
  screen = unwrapped(trainee.press("{first_two}=1 ph xn -ng"))
  expect screen.contains("pho, no peanuts, extra egg, extra noodles")
  expect trainee.can_read(how_to_ditto)
}

test "a digit that's pasted on a line with no ditto stays there" {
  var trainee = at_ticket(App.new(3, 3))
  _ = trainee.press("ra {paste("2")} np")
  expect lines_of(trainee) == ["ra 2 np", "", ""]
}

test "on a small screen, the words of the line that's being typed are in sight" {
  var trainee = at_ticket(App.new(8, 3), each((30, 12), (40, 20)))
  _ = trainee.press("cm np xe ng")
  for seat in 1..8 {
    line = "{seat + 1} {trainee.state.party.name_at(seat)} =1 ph"
    screen = unwrapped(trainee.press("\r=1 ph"))
    expect screen.contains("{line} pho, no peanuts, extra egg, no garlic")
  }

  expect unwrapped(trainee.press(" zz")).contains("8 Omar =1 ph zz zz isn't on the menu")
  expect trainee.can_read("NG no garlic") and not trainee.press("").contains("Omar")
  screen = unwrapped(trainee.press(backspace))
  expect screen.contains("8 Omar =1 ph z pho, no peanuts, extra egg, no garlic")
}

fn at_full_ticket(size: (Int, Int)) -> Player {
  var trainee = at_ticket(App.new(8, 3), size)
  _ = trainee.press("cm np xe ng" + "\r=1".repeat(7))
  trainee
}

fn focused_seat(trainee: Player) -> Seat? {
  List.filled_by(8, seat => trainee.session.focused_name() == input_name(seat)).find(true)
}

// The line has to be followed by all of its words, or else be on the top row.
fn expect_in_sight(edit trainee: Player, seat: Seat) {
  rows = trainee.press("").lines().map(row => unwrapped(row))
  :writing(draft) = trainee.state.stage else panic("the ticket was sent")
  words = {
    ticket.read_seat(draft.finished_lines(seat), seat)?.in_words() else "waiting for another seat"
  } catch slip {
    slip.message()
  }

  label = "{seat + 1} {trainee.state.party.name_at(seat)}"
  at = rows.find_where(row => row.starts_with(label)) else panic("the line is out of sight")
  expect at == 1 or rows[at..].join("").replace(" ", "").contains(words.replace(" ", ""))
}

test "every move and edit brings the line and its words into sight" (
  keys: List<ScrollingKey>,
  columns: Columns,
  extra_rows: u8,
) {
  var trainee = at_full_ticket((columns, 12 + extra_rows % 10))
  for key in keys.first_items(20) {
    before = lines_of(trainee)
    _ = trainee.press(key.bytes)
    if trainee.state.stage is :reviewing(_) { return }
    if focused_seat(trainee) is some(seat) {
      if key.is_move() or lines_of(trainee) != before { expect_in_sight(edit trainee, seat) }
    } else {
      expect trainee.session.focused_name() == send_button
    }
  }
}

test "a jump after paging shows the words, even from the same seat" {
  var trainee = at_full_ticket(each((30, 12), (62, 12)))
  _ = trainee.press(each("", "{clear_line}cm np xe ng") + each(page_up, page_down).repeat(3))
  seat = each(0, 4, 7)
  _ = trainee.press("{seat + 1}")
  expect focused_seat(trainee) == seat
  expect_in_sight(edit trainee, seat)
}

test "a reason that's too long for the screen starts right below its line, at the top" {
  var trainee = at_full_ticket((30, 12))
  rows = trainee.press(" " + paste("z".repeat(each(190, 400)))).lines().map(row => copy row)
  expect rows[1].contains("8 Omar") and rows[2..9].all(row => row.contains("zzz"))
}

test "the screen stays where it is while the line and its words are in sight" {
  var trainee = at_full_ticket(each((30, 12), (40, 20), (80, 14)))
  for (scrolls, keys) in [
    ("", "{up}{down}"),
    (wheel_down, "{home}{end}8"),
    (wheel_down, " {backspace}"),
  ] {
    before = trainee.press(scrolls)
    expect trainee.press(keys) == before
  }
}

test "typing leaves the menu in sight, if paging to it has left the line in sight" {
  var trainee = at_ticket(App.new(8, 3), (80, 20))
  expect not trainee.press("8").contains("CM chow mein")
  expect trainee.press(page_down).contains("CM chow mein")
  screen = trainee.press("ra np")
  expect screen.contains("CM chow mein") and screen.contains("ramen, no peanuts")
}

test "a ticket opens at its top" {
  var trainee = at_ticket(App.new(8, 3), each((30, 12), (80, 20)))
  expect trainee.press("").contains("Kitchen ticket")
}

test "paging scrolls freely, even if it arrives together with a move or an edit" {
  var trainee = at_full_ticket(each((30, 12), (40, 20)))
  screen = trainee.press(each(Key.all.filter(key => key.scrolls)).bytes + page_down.repeat(9))
  expect screen.contains("NG no garlic") and trainee.press("") == screen
  expect trainee.press("8 zz" + page_up.repeat(9)).contains("Kitchen ticket")
}
