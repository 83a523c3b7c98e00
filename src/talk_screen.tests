import ./app { App }
import ./difficulty { TableSize }
import ./player { Player, unwrapped }

// The picture is the six rows around the table's top edge.
fn picture_top(frame: Frame) -> Size {
  edge = frame.text().lines().find_where(row => row.contains("╭─")) else panic("there's no picture")
  edge - 1
}

// Returns each piece of the picture's text that's drawn in a style that passes the test.
fn styled(frame: Frame, passes: fn(Style) -> Bool) -> List<Text> {
  top = picture_top(frame)
  var found = List<Text>()
  for row in frame.runs()[top..top + 6] {
    for run in row {
      if passes(run.style) { found.push(run.text.trim()) }
    }
  }

  found
}

test "each name is by its own seat number, clockwise from the top left" {
  seats = each(2..=8)
  var trainee = Player.new(App.new(seats, 1), each((80, 24), (64, 20)))
  frame = trainee.frame_after(" ")
  rows = frame.text().lines()
  far_side = rows[picture_top(frame)].words().list()
  near_side = rows[picture_top(frame) + 5].words().list()
  clockwise = far_side.chunks(2).map(place => place.join(" "))
    + near_side.chunks(2).map(place => place.join(" ")).reversed()

  diners = trainee.state.party.diners
  expect clockwise == List.filled_by(seats, seat => "{seat + 1} {diners[seat].title}")
}

test "the speaker is lit up, the diner who's copied is underlined, and nobody else is either" {
  var trainee = Player.new(App.new(each(2..=8), u64(each(0..3))), each((80, 24), (64, 20)))
  guests = copy trainee.state.party
  places = List.filled_by(guests.diners.size, seat => "{seat + 1} {guests.diners[seat].title}")
  for remark in guests.talk.remarks {
    frame = trainee.frame_after(" ")
    copied: List<Text> = if remark.request is :same_as(source, _) { [places[source]] } else { [] }
    expect styled(frame, style => style.reverse) == [places[remark.seat]]
    expect styled(frame, style => style.underline) == copied
  }
}

test "an odd table has a bowl in front of each diner, and none at the empty place" {
  var trainee = Player.new(App.new(3, 334))
  frame = trainee.frame_after(" ")
  top = picture_top(frame)
  expect frame.text().lines()[top..top + 6].map(row => row[27..].trim_end()) == [
    "    1 Priya      2 Mei",
    "╭────────────────────────╮",
    "│   ╰──╯//      ╰──╯//   │",
    "│               ╰──╯//   │",
    "╰────────────────────────╯",
    "                3 Chidi",
  ]
}

test "a long last remark is whole on a screen of 30 by 12" {
  var trainee = Player.new(App.new(8, 22), (30, 12))
  screen = trainee.press(" ".repeat(trainee.state.party.lines.size))
  expect unwrapped(screen).contains("gluten-free. I have celiac disease.”")
}

test "the end of a remark can be reached on a screen that's too small for it" {
  var trainee = Player.new(App.new(3, 1), (24, 8))
  _ = trainee.press(" ")
  expect trainee.can_read("“Could I get the ramen, with extra noodles?”")
}

type Columns = Int where 20 <= it <= 100
type Rows = Int where 6 <= it <= 30

test "every word of every remark can be read, at any table, on any screen from 20 by 6" (
  seats: TableSize,
  seed: u64,
  columns: Columns,
  rows: Rows,
) {
  var trainee = Player.new(App.new(seats, seed), (columns, rows))
  guests = copy trainee.state.party
  for line in guests.lines {
    _ = trainee.press(" ")
    expect trainee.can_read(widgets.attribution(guests, line))
    expect trainee.can_read("“{line.words}”")
  }
}
