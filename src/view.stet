// Chooses the screen, and handles the keys that move from one to the next.
import time { Date }
import extra/term_ui as ui
import extra/tui { Style }
import ./app { App }
import ./progress
import ./record { Entry }
import ./review_screen
import ./talk_screen
import ./ticket
import ./ticket_screen
import ./widgets

// On a narrower screen, a review's keys would take a third row from its replay if they included
// both practice and Esc, so Esc isn't listed.
const columns_for_every_key = 34

// This runs again after every key, so change the state only inside a handler, such as
// `if ui.is_pressed(…)`. `save` is given the whole record once a ticket is marked, before its
// review is drawn, and returns false if it fails.
pub fn show(edit state: App, today: Date, save: fn([Entry]) -> Bool) {
  title_bar(state)
  match state.stage {
    :welcome => {
      welcome()
      if ui.is_pressed(:char(' '), help: "go to the table") { state.hear_next() }
    }
    :listening(at) => {
      talk_screen.show(state.party, at)
      is_last = at + 1 == state.party.lines.size
      if ui.is_pressed(:char(' '), help: if is_last { "write the ticket" } else { "next remark" }) {
        state.hear_next()
      }
    }
    :writing(_) => write_ticket(edit state, today, save)
    :reviewing(_) => review_ticket(edit state)
  }

  ui.with_size(height: :fit, (columns, _) => {
    offers_practice = state.stage is :reviewing(_) and progress.weak_spot(state.record) is not none
    is_crowded = offers_practice and columns < columns_for_every_key
    if ui.is_pressed(:escape, help: if is_crowded { "" } else { "quit" }) { ui.quit() }
    ui.key_help()
  })
}

fn write_ticket(edit state: App, today: Date, save: fn([Entry]) -> Bool) {
  :writing(draft) = edit state.stage else return
  if ticket_screen.show(state.party.diners, edit draft) {
    if ticket.first_slip(draft.lines) is some(seat) { ticket_screen.focus_seat(seat) }
    state.send_ticket(today)
    if edit state.stage is :reviewing(review) { review.has_save_failed = not save(state.record) }
  }
}

fn review_ticket(edit state: App) {
  // This comes first in the list of keys, so that a narrow screen doesn't split its name.
  if progress.weak_spot(state.record) is some(kind)
      and (ui.is_pressed(:char('p'), help: "practice {kind.plural}") or ui.is_pressed(:char('P'))) {
    state.practice_table()
  }

  :reviewing(review) = edit state.stage else return
  review_screen.show(state.party, state.record, edit review)

  // This is neither Enter nor Space, so that one press too many can't skip the review.
  if ui.is_pressed(:char('n'), help: "next table") or ui.is_pressed(:char('N')) {
    state.next_table()
  }
}

fn title_bar(state: App) {
  ui.row(gap: 2, padding: (1, 0), style: Style { reverse: true }, () => {
    ui.label("Remember the Table's Order", style: widgets.strong, width: :fill)
    ui.label("Table {state.table_number} · {state.party.diners.size} seats")
  })
}

const instructions = """
  Diners speak one at a time, and you hear each remark only once. They copy each other, change their minds and sometimes cancel. When the talk is over, type the kitchen ticket by seat, in the shorthand below.

  A copy is the order as it stood at that moment. What either diner says later changes only their own order.

  Above all, don't miss a dietary request.
  """

fn welcome() {
  ui.scroll("welcome", () => {
    ui.column(padding: (2, 1), () => ui.text(instructions))
    widgets.menu_card()
  })
}
