// A line to type for each seat, above the menu. This screen is given the diners and not their talk,
// so it can't give anything away.
import extra/term_ui as ui
import extra/tui { Style }
import ./party { Diner }
import ./scrolling { Target }
import ./talk { Seat }
import ./ticket
import ./typing { Draft }
import ./widgets

const send_button = "send"
const how_to_type = "Codes go in any order. Enter moves on, and a number jumps to that seat."
const how_to_ditto = "Ditto: =1 is the same as seat 1. Add a dish or changes. -xe takes XE off."

// In a narrower panel, what's beside a line or the button gets a row of its own.
const columns_needed = 54

const border_rows = 1
const button_rows = 1

fn input_name(seat: Seat) -> Text { "seat {seat}" }

// Returns true when the trainee asks to send the ticket.
pub fn show(diners: [Diner], edit draft: Draft) -> Bool {
  var target = Target.new(), is_sent = false
  ui.autofocus(input_name(0))
  move_between_seats(draft.lines, edit target)
  window = scrolling.scroll("ticket", () => {
    is_sent = ticket_panel(diners, edit draft, edit target)
    widgets.menu_card()
  })

  window.follow(target)

  // A space between codes would press the button, and the n of "np" would then skip the review.
  ui.intercept_keys(event => event is :key(:char(' '), _) and ui.has_focus(send_button))
  is_sent
}

// The target is the current seat's line with its words, or else the button.
fn ticket_panel(diners: [Diner], edit draft: Draft, edit target: Target) -> Bool {
  var is_sent = false
  target.count(border_rows, is_target: false)
  ui.panel("Kitchen ticket", padding: (1, 0), () => ui.with_size(height: :fit, (columns, _) => {
    is_wide = columns >= columns_needed
    seat_rows(diners, edit draft, edit target, is_wide)
    target.draw(is_target: false, () => typing_help(draft, is_wide))
    is_sent = send_row(draft, is_wide)
    target.count(button_rows, is_target: ui.has_focus(send_button))

    // Any higher, this would push "Not sent" off a small screen.
    ui.text(how_to_ditto, style: widgets.muted)
  }))

  is_sent
}

fn seat_rows(diners: [Diner], edit draft: Draft, edit target: Target, is_wide: Bool) {
  current = current_seat(diners.size)
  to_read = draft.lines_to_read_back(current)
  before = copy draft.lines
  for seat, diner in diners {
    target.draw(
      is_target: seat == current,
      () => seat_row(seat, diner, edit draft, to_read, is_wide),
    )
  }

  if draft.lines != before { target.ask_to_see() }
}

fn seat_row(seat: Seat, diner: Diner, edit draft: Draft, to_read: [Text], is_wide: Bool) {
  is_current = ui.has_focus(input_name(seat))
  ui.row(gap: 1, () => {
    style = if is_current { widgets.current } else { Style {} }
    ui.label(" {seat + 1} {diner.title}", style: style, width: :fixed(9))
    seat_input(seat, edit draft, if is_wide { :fixed(18) } else { :fill })
    if is_wide { read_back(to_read, seat) }
  })

  if not is_wide and not to_read[seat].is_blank() {
    ui.row(padding: (1, 0), () => read_back(to_read, seat))
  }
}

fn seat_input(seat: Seat, edit draft: Draft, width: ui.Length) {
  seats = draft.lines.size
  var line = copy draft.lines[seat]
  if ui.text_input(input_name(seat), edit line, width: width) { focus_place(seat + 1, seats) }
  if line != draft.lines[seat] and not try_jump(draft.lines[seat], :edited(line), seats) {
    draft.set_line(seat, line)
  }
}

fn read_back(lines: [Text], seat: Seat) {
  order = ticket.read_seat(lines, seat) catch slip {
    return ui.text(slip.message(), style: widgets.wrong, width: :fill)
  }

  words = order?.in_words() else "waiting for another seat"
  ui.text(words, style: widgets.muted, width: :fill)
}

fn typing_help(draft: Draft, is_wide: Bool) {
  ui.text(how_to_type, style: widgets.muted)
  if not is_wide { advice(draft) }
}

// Returns true when its button is pressed.
fn send_row(draft: Draft, is_wide: Bool) -> Bool {
  var is_pressed = false
  ui.row(gap: 2, () => {
    is_pressed = ui.button(send_button, "Send to the kitchen")
    if is_wide { advice(draft) }
  })

  is_pressed
}

fn advice(draft: Draft) {
  if draft.refused_seat() is some(seat) {
    ui.text("Not sent. Check seat {seat + 1}.", style: widgets.wrong, width: :fill)
  } else {
    ui.text("Leave a canceled seat blank.", style: widgets.muted, width: :fill)
  }
}

// The place after the last seat is the button.
fn focus_place(place: Size, seats: Size) {
  ui.focus(if place < seats { input_name(place) } else { "{send_button}" })
}

pub fn focus_seat(seat: Seat) { ui.focus(input_name(seat)) }

fn current_seat(seats: Size) -> Seat? {
  List.filled_by(seats, seat => ui.has_focus(input_name(seat))).find(true)
}

// Returns true if the input is taken as a jump, even to a seat that this table doesn't have.
fn try_jump(line: Str, input: typing.Input, seats: Size) -> Bool {
  number = typing.jump_number(line, input) else return false
  if 1 <= number <= seats { focus_seat(number - 1) }
  true
}

// The scroll follows the focus to another place by itself. But Up on the first seat, or a digit,
// can leave it on a seat that's been paged out of sight, so they ask to see it. Down never stays on
// one.
fn move_between_seats(lines: [Text], edit target: Target) {
  seats = lines.size
  place = current_seat(seats) else seats
  if ui.is_pressed(:down, help: "next seat") { focus_place(min(place + 1, seats), seats) }
  if ui.is_pressed(:up, help: "back") {
    focus_place(max(place - 1, 0), seats)
    target.ask_to_see()
  }

  line: Str = if place < seats { lines[place] } else { "" }
  ui.intercept_keys(event => {
    :key(:char(typed), :plain) = event else return false
    if typed is '0'..='9' { target.ask_to_see() }
    try_jump(line, :key(typed), seats)
  })
}
