// A scroll that brings several rows into sight. The library's own only follows the focused control.
import extra/term_ui as ui

// Rows of a scroll's content, from `first` up to `end`.
pub data Span { first: Int = 0, end: Int = 0 }

const wheel_rows = 3

// Draws `children`, and returns how many rows they have.
pub fn measure(height: ui.Length, children: fn()) -> Size {
  var measured: Size = 0
  ui.row(height: height, () => {
    ui.column(width: :fill, children)
    ui.with_size(width: :fixed(0), (_, rows) => measured = rows)
  })

  measured
}

// Returns the top row that shows `span` on a screen of so many rows.
fn top_showing(span: Span, top: Int, rows: Size) -> Int {
  // Its first row is in sight, and as much of the rest as fits.
  claim result <= span.first and (span.end <= result + rows or result == span.first)
  claim if top <= span.first and span.end <= top + rows { result == top }

  min(max(top, span.end - rows), span.first)
}

// `children` returns the span that has the focus, and whether it's asked for now. It's also shown
// whenever it moves or changes size. In between, the trainee can scroll freely.
//
// The library doesn't say how far it has scrolled, so `top` keeps track. If it's ever wrong, the
// span is still shown, but the screen moves further than it had to.
pub fn following(name: Str, edit top: Int, children: fn() -> (Span, Bool)) {
  pages = pages_turned()
  var span = Span {}, is_asked_for = false, content_rows = 0, turns = 0
  rows = measure(:fill, () => ui.scroll(name, takes_focus: false, () => {
    content_rows = measure(:fit, () => {
      (span, is_asked_for) = children()
      turns = wheel_turns()
    })
  }))

  top = max(min(top + pages * (rows - 1) + turns * wheel_rows, content_rows - rows), 0)
  has_changed = ui.has_changed("span of {name}", "{span} {rows}")

  // There are no rows until the screen has been laid out.
  if rows > 0 and (is_asked_for or has_changed) {
    top = top_showing(span, top, rows)
    ui.scroll_to(name, 0)
    ui.scroll_by(name, top)
  }
}

// These two only watch, and leave the event for the scroll.
fn pages_turned() -> Int {
  var pages = 0
  ui.on_event(event => {
    if event is :key(:page_down, :plain) { pages = 1 }
    if event is :key(:page_up, :plain) { pages = -1 }
    false
  })

  pages
}

fn wheel_turns() -> Int {
  var turns = 0
  ui.on_event(event => {
    :mouse(mouse) = event else return false
    if mouse.act is :scroll_down { turns = 1 }
    if mouse.act is :scroll_up { turns = -1 }
    false
  })

  turns
}
