// How the ticket went: each mistake with a replay of the remarks behind it, the ticket beside the
// right one, the whole talk, and the trainee's progress.
import extra/term_ui as ui
import extra/tui { Run, Style }
import ./app { Page, Review }
import ./difficulty
import ./marking { Mistake }
import ./menu { Order }
import ./party { Party }
import ./progress
import ./record { Entry }
import ./replay
import ./talk { Talk }
import ./widgets

const listed_mistakes = 5
const scroll_step = 2

// On a smaller screen, the score, the list and the borders make way for the replay. The list's rows
// don't wrap, so it needs the columns for the longest.
const columns_needed = 72
const rows_needed = 15

// A narrower screen has room for three of the four tabs.
const columns_for_tabs = 40

pub fn show(guests: Party, entries: [Entry], edit review: Review) {
  ui.with_size((columns, rows) => {
    if columns >= columns_needed and rows >= rows_needed {
      show_in_full(guests, entries, edit review)
    } else {
      show_compactly(guests, entries, edit review, columns)
    }
  })
}

fn show_in_full(guests: Party, entries: [Entry], edit review: Review) {
  ui.column(padding: (1, 1), () => {
    headline(review)
    summary(guests, review)
  })

  page_tabs(edit review, Page.all)
  match review.page {
    :mistakes => ui.with_size((_, rows) => mistakes_page(guests, edit review, rows))
    :ticket => ticket_page(guests, review.typed)
    :whole_talk => talk_page(guests)
    :progress => progress_page(entries)
  }
}

fn show_compactly(guests: Party, entries: [Entry], edit review: Review, columns: Size) {
  headline(review)
  page_tabs(
    edit review,
    if columns >= columns_for_tabs { Page.all[..] } else { pages_around(review.page) },
  )
  match review.page {
    :mistakes => ui.with_size((_, rows) => one_mistake_page(guests, edit review, rows))
    :ticket => {
      summary(guests, review)
      ticket_page(guests, review.typed)
    }
    :whole_talk => talk_page(guests)
    :progress => progress_page(entries)
  }
}

// These include the page's neighbors, so that the arrows can turn to them.
fn pages_around(page: Page) -> List<Page> {
  first = (Int(page) - 1).clamp(0, Page.all.size - 3)
  copy Page.all[first..first + 3]
}

fn page_tabs(edit review: Review, pages: [Page]) {
  var tab: Size = Int(review.page) - Int(pages[0])
  ui.row(gap: 1, () => {
    ui.tabs("pages", pages.map(page => page.title), edit tab, takes_focus: false)
    ui.label("←→", style: widgets.muted)
  })

  review.page = pages[tab]
}

fn headline(review: Review) {
  count = review.mistakes.size.with_noun("mistake", "mistakes")
  match difficulty.verdict(review.mistakes) {
    :perfect => ui.label("A perfect ticket!", style: widgets.right)
    :dietary_missed => ui.label("You missed a dietary request.", style: widgets.dietary)
    :one_seat_wrong => ui.label("Close: {count} on one seat.", style: widgets.strong)
    :several_seats_wrong => ui.label("{count} on several seats.", style: widgets.wrong)
  }

  if review.has_save_failed {
    ui.label("Not saved. It will be retried.", style: widgets.wrong)
  }
}

fn summary(guests: Party, review: Review) {
  ui.text("{review.score.summary()} · {outlook(guests.diners.size, review.next_size)}")
}

fn outlook(size: Int, next_size: Int) -> Text {
  if next_size > size { return "The next table grows to {next_size} seats." }
  if next_size < size { return "The next table shrinks to {next_size} seats." }
  "The next table stays at {size} seats."
}

fn mistakes_page(guests: Party, edit review: Review, page_rows: Size) {
  count = review.mistakes.size
  if count == 0 { return no_mistakes() }

  // This comes before the list, which would otherwise take the keys.
  scroll_replay(review, scroll_step)

  // The list takes at most half of what the two borders leave, so that the replay has room.
  rows = min(count, ((page_rows - 4) / 2).clamp(1, listed_mistakes))
  ui.panel(position(review), height: :fixed(rows + 2), () => {
    review.selected = ui.list("mistakes", count, review.selected, takes_focus: false, at => {
      mistake_row(guests, review.mistakes[at], review.typed, wraps: false)
    })
  })

  ui.panel("Replay", padding: (1, 0), () => {
    ui.scroll(replay_name(review), takes_focus: false, () => {
      replay_of(guests, review.mistakes[review.selected], review.typed)
    })
  })
}

fn one_mistake_page(guests: Party, edit review: Review, page_rows: Size) {
  count = review.mistakes.size
  if count == 0 { return no_mistakes() }

  // One row stays in sight, to read on from.
  scroll_replay(review, max(page_rows - 1, 1))
  if ui.is_pressed(:down) { review.selected = min(review.selected + 1, count - 1) }
  if ui.is_pressed(:up) { review.selected = max(review.selected - 1, 0) }

  mistake = review.mistakes[review.selected]
  ui.scroll(replay_name(review), takes_focus: false, () => {
    ui.label(position(review), style: widgets.muted)
    mistake_row(guests, mistake, review.typed, wraps: true)
    replay_of(guests, mistake, review.typed)
    ui.label("")
    summary(guests, review)
  })
}

fn no_mistakes() {
  ui.panel("Mistakes", height: :fill, () => ui.label(" None at all."))
}

fn position(review: Review) -> Text {
  keys = if review.mistakes.size > 1 { " · ↑↓ choose" } else { "" }
  "Mistake {review.selected + 1} of {review.mistakes.size}{keys}"
}

// Each mistake's replay has its own name, so that it starts at its top.
fn replay_name(review: Review) -> Text { "replay {review.selected}" }

fn scroll_replay(review: Review, step: Int) {
  if ui.is_pressed(:page_down, help: "scroll") { ui.scroll_by(replay_name(review), step) }
  if ui.is_pressed(:page_up) { ui.scroll_by(replay_name(review), -step) }
}

fn mistake_row(guests: Party, mistake: Mistake, typed: [Order], wraps: Bool) {
  kind = if mistake.is_missed_dietary() {
    Run { text: " DIETARY ", style: widgets.dietary }
  } else {
    Run { text: if mistake.fault is :wrong_dish { " Dish    " } else { " Change  " } }
  }

  what = complaint(mistake, guests.talk.orders[mistake.seat], typed[mistake.seat])
  ui.styled_text(
    [kind, Run { text: " {widgets.diner_at(guests, mistake.seat)} {what}" }],
    wraps: wraps,
  )
}

fn complaint(mistake: Mistake, wanted: Order, typed: Order) -> Text {
  match mistake.fault {
    :missed(change) => "wanted {change.code} {change.label}, and you left it off"
    :unwanted(change) => "didn't want {change.code} {change.label}"
    :wrong_dish => {
      got = if typed.dish is some(dish) { "{dish.code} {dish.label}" } else { "no dish" }
      dish = wanted.dish else return "canceled, but you sent {got}"
      "wanted {dish.code} {dish.label}, but you sent {got}"
    }
  }
}

fn replay_of(guests: Party, mistake: Mistake, typed: [Order]) {
  for at in replay.trail(guests.talk.remarks, mistake) { quote(guests, at) }
  trap = replay.mix_up(guests.talk, mistake, typed[mistake.seat].dish) else return
  ui.label("")
  changed = guests.name_at(guests.lines[trap].seat)
  warning = "This changed {changed}'s order, and not {guests.name_at(mistake.seat)}'s:"
  ui.text(warning, style: Style { color: :yellow })
  quote(guests, trap)
}

fn quote(guests: Party, at: Size) {
  line = guests.lines[at]
  ui.text("Remark {at + 1}: {widgets.attribution(guests, line)}", style: Style { color: :cyan })
  ui.column(padding: (2, 0), () => ui.text("“{line.words}”", style: widgets.strong))
}

fn ticket_page(guests: Party, typed: [Order]) {
  ui.panel("Ticket", padding: (1, 0), () => ui.scroll("comparison", () => {
    comparison_row("  Seat", "They wanted", "You sent", widgets.muted)
    for seat, wanted in guests.talk.orders {
      (mark, style) = if typed[seat] == wanted {
        ("✓", widgets.right)
      } else {
        ("✗", widgets.wrong)
      }

      name = "{mark} {seat + 1} {guests.name_at(seat)}"
      comparison_row(name, shorthand(wanted), shorthand(typed[seat]), style)
    }
  }))
}

fn comparison_row(seat: Str, wanted: Str, typed: Str, style: Style) {
  ui.row(gap: 1, style: style, () => {
    ui.label(seat, width: :fixed(9))
    ui.text(wanted, width: :fill)
    ui.text(typed, width: :fill)
  })
}

fn shorthand(order: Order) -> Text {
  if order == Order {} { "nothing" } else { order.shorthand() }
}

fn talk_page(guests: Party) {
  ui.panel("Whole talk · ↑↓ to scroll", padding: (1, 0), () => ui.scroll("talk", () => {
    var so_far = Talk.new(guests.diners.size)
    for at, remark in guests.talk.remarks {
      so_far.hear(remark)
      quote(guests, at)
      now = shorthand(so_far.orders[remark.seat])
      ui.column(padding: (2, 0), () => {
        ui.text("Seat {remark.seat + 1} now has {now}", style: widgets.muted)
      })
    }
  }))
}

fn progress_page(entries: [Entry]) {
  lines = progress.lines(entries)
  ui.panel("Progress · ↑↓ to scroll", padding: (1, 0), () => {
    ui.scroll_list("progress", lines.size, at => ui.text(lines[at]))
  })
}
