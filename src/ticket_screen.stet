// A line to type for each seat, above the menu. This screen is given the diners and not their talk,
// so it can't give anything away.
import extra/term_ui as ui
import extra/tui { Style }
import ./party { Diner }
import ./talk { Seat }
import ./ticket { Draft }
import ./widgets

const send_button = "send"
const how_to_type = "Codes go in any order. Enter moves on, and a number jumps to that seat."

fn input_name(seat: Seat) -> Text { "seat {seat}" }

// Returns true when the trainee asks to send the ticket.
pub fn show(diners: [Diner], edit draft: Draft) -> Bool {
  var is_sent = false
  ui.autofocus(input_name(0))
  ui.scroll("ticket", takes_focus: false, () => {
    ui.panel("Kitchen ticket", padding: (1, 0), () => {
      for seat, diner in diners { seat_row(seat, diner, edit draft) }
      ui.label(how_to_type, style: widgets.muted)
      ui.row(gap: 2, () => {
        is_sent = ui.button(send_button, "Send to the kitchen")
        advice(draft)
      })
    })

    widgets.menu_card()
  })

  move_between_seats(diners.size)

  // A space between codes would press the button, and the n of "np" would then skip the review.
  ui.intercept_keys(event => event is :key(:char(' '), _) and ui.has_focus(send_button))
  is_sent
}

// The place after the last seat is the button.
fn focus_place(place: Size, seats: Size) {
  ui.focus(if place < seats { input_name(place) } else { "{send_button}" })
}

pub fn focus_seat(seat: Seat) { ui.focus(input_name(seat)) }

fn move_between_seats(seats: Size) {
  place = List.filled_by(seats, seat => ui.has_focus(input_name(seat))).find(true) else seats
  if ui.is_pressed(:down, help: "next seat") { focus_place(min(place + 1, seats), seats) }
  if ui.is_pressed(:up, help: "back") { focus_place(max(place - 1, 0), seats) }

  // No code has a digit in it, so a digit is free to mean a seat.
  ui.intercept_keys(event => {
    :key(:char(typed), :plain) = event else return false
    number = typed.to_digit(10) else return false
    if 1 <= number <= seats { focus_seat(number - 1) }
    true
  })
}

fn seat_row(seat: Seat, diner: Diner, edit draft: Draft) {
  is_current = ui.has_focus(input_name(seat))
  ui.row(gap: 1, () => {
    style = if is_current { widgets.current } else { Style {} }
    ui.label(" {seat + 1} {diner.title}", style: style, width: :fixed(9))
    if ui.text_input(input_name(seat), edit draft.lines[seat], width: :fixed(18)) {
      focus_place(seat + 1, draft.lines.size)
    }

    line = draft.lines[seat]
    is_being_typed = is_current and draft.refused_seat() != seat
    read_back(if is_being_typed { ticket.finished_part(line) } else { line })
  })
}

fn read_back(line: Str) {
  order = ticket.read_line(line) catch slip {
    return ui.label(slip.message(), style: widgets.wrong, width: :fill)
  }

  ui.label(order.in_words(), style: widgets.muted, width: :fill)
}

fn advice(draft: Draft) {
  if draft.refused_seat() is some(seat) {
    ui.label("Not sent. Check seat {seat + 1}.", style: widgets.wrong, width: :fill)
  } else {
    ui.label("Leave a canceled seat blank.", style: widgets.muted, width: :fill)
  }
}
