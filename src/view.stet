// Chooses the screen, and handles the keys that move from one to the next.
import time { Date }
import extra/term_ui as ui
import extra/tui { Style }
import ./app { App }
import ./progress
import ./record { Entry }
import ./review_screen
import ./talk_screen
import ./ticket
import ./ticket_screen
import ./widgets

// On a narrower screen, a review's keys would take a third row from its replay if they included
// both practice and Esc, so Esc isn't listed.
const columns_for_every_key = 34

// This runs again after every key, so change the state only inside a handler, such as
// `if ui.is_pressed(…)`. `save` is given the whole record once a ticket is marked, before its
// review is drawn, and returns false if it fails.
pub fn show(edit state: App, today: Date, save: fn([Entry]) -> Bool) {
  title_bar(state)
  match state.stage {
    :welcome => welcome(edit state)
    :listening(at) => hear_remark(edit state, at)
    :writing(_) => write_ticket(edit state, today, save)
    :reviewing(_) => review_ticket(edit state)
  }
}

const instructions = """
  Diners speak one at a time, and you hear each remark only once. They copy each other, change their minds and sometimes cancel. When the talk is over, type the kitchen ticket by seat, in the shorthand below.

  A copy is the order as it stood at that moment. What either diner says later changes only their own order.

  Above all, don't miss a dietary request.
  """

fn welcome(edit state: App) {
  ui.scroll("welcome", () => {
    ui.column(padding: (2, 1), () => ui.text(instructions))
    widgets.menu_card()
  })

  if ui.is_pressed(:char(' '), help: "go to the table") { state.hear_next() }
  key_bar()
}

fn hear_remark(edit state: App, at: Size) {
  talk_screen.show(state.party, at)
  is_last = at + 1 == state.party.lines.size
  if ui.is_pressed(:char(' '), help: if is_last { "write the ticket" } else { "next remark" }) {
    state.hear_next()
  }

  key_bar()
}

fn write_ticket(edit state: App, today: Date, save: fn([Entry]) -> Bool) {
  :writing(draft) = edit state.stage else return
  if ticket_screen.show(state.party.diners, edit draft) {
    if ticket.first_slip(draft.lines) is some(seat) { ticket_screen.focus_seat(seat) }
    state.send_ticket(today)
    if edit state.stage is :reviewing(review) { review.has_save_failed = not save(state.record) }
  }

  key_bar()
}

fn review_ticket(edit state: App) {
  // This comes first in the list of keys, so that a narrow screen doesn't split its name.
  to_practice = progress.weak_spot(state.record)
  if to_practice is some(kind) and is_letter_pressed('p', 'P', "practice {kind.plural}") {
    state.practice_table()
  }

  if edit state.stage is :reviewing(review) {
    review_screen.show(state.party, state.record, edit review)

    // This is neither Enter nor Space, so that one press too many can't skip the review.
    if is_letter_pressed('n', 'N', "next table") { state.next_table() }
  }

  key_bar(columns_for_escape: if to_practice is none { 0 } else { columns_for_every_key })
}

fn is_letter_pressed(small: Char, capital: Char, help: Str) -> Bool {
  ui.is_pressed(:char(small), help: help) or ui.is_pressed(:char(capital))
}

// Every screen ends with its list of keys. Esc quits even where there's no room to list it.
fn key_bar(columns_for_escape: Size = 0) {
  ui.with_size(height: :fit, (columns, _) => {
    is_listed = columns >= columns_for_escape
    if ui.is_pressed(:escape, help: if is_listed { "quit" } else { "" }) { ui.quit() }
    ui.key_help()
  })
}

fn title_bar(state: App) {
  ui.row(gap: 2, padding: (1, 0), style: Style { reverse: true }, () => {
    ui.label("Remember the Table's Order", style: widgets.strong, width: :fill)
    ui.label("Table {state.table_number} · {state.party.diners.size} seats")
  })
}
