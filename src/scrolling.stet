// A scroll that brings several rows into sight. The library's own only follows the focused control,
// and doesn't say how far it has scrolled, so this module keeps track.
import bytes { encode_to, try_decode }
import extra/term_ui as ui

// Rows of a scroll's content, from `first` up to `end`.
data Span { first: Int = 0, end: Int = 0 }

// The part of a scroll's content to keep in sight. It's found by counting the content's rows from
// the top, as they're drawn.
pub type Target { rows_counted: Int = 0, span: Span = Span {}, is_asked_for: Bool = false }

pub fn Target.new() -> Target { Target {} }

// Counts the next part of the content, whose height is known.
pub fn Target.count(edit self, rows: Size, is_target: Bool) {
  if is_target {
    @span = Span { first: @rows_counted, end: @rows_counted + rows }
  }

  @rows_counted += rows
}

// Draws the next part of the content, and counts it.
pub fn Target.draw(edit self, is_target: Bool, children: fn()) {
  @count(measure(:fit, children), is_target)
}

// Brings the target into sight, even if it hasn't moved.
pub fn Target.ask_to_see(edit self) { @is_asked_for = true }

// Draws `children`, and returns how many rows they have.
fn measure(height: ui.Length, children: fn()) -> Size {
  var measured: Size = 0
  ui.row(height: height, () => {
    ui.column(width: :fill, children)

    // This stretches to the height of the column beside it, and takes none of its width.
    ui.with_size(width: :fixed(0), (_, rows) => measured = rows)
  })

  measured
}

// A scroll that has just been drawn. `moved_by` is how far the trainee has just scrolled it down.
pub type Window { name: Str, rows: Size, content_rows: Size, moved_by: Int }

// These have to match the library's steps. If they don't, the target is still shown, but the screen
// moves further than it had to.
const wheel_step = 3
fn page_step(rows: Size) -> Int { rows - 1 }

pub fn scroll(name: Str, children: fn()) -> Window {
  pages = pages_turned()
  var content_rows: Size = 0, turns = 0
  rows = measure(:fill, () => ui.scroll(name, takes_focus: false, () => {
    content_rows = measure(:fit, () => {
      children()
      turns = wheel_turns()
    })
  }))

  Window { name, rows, content_rows, moved_by: pages * page_step(rows) + turns * wheel_step }
}

// Scrolls to the target if it's asked for or has moved, or if it or the window has changed size. In
// between, the trainee can scroll freely.
pub fn Window.follow(self, target: Target) {
  has_changed = ui.has_changed("span of {@name}", "{target.span} {@rows}")

  // There are no rows until the screen has been laid out.
  is_due = @rows > 0 and (target.is_asked_for or has_changed)
  with_top_row(@name, (edit top) => {
    top = max(min(top + @moved_by, @content_rows - @rows), 0)
    if is_due {
      top = top_showing(target.span, top, @rows)
      scroll_to_row(@name, top)
    }
  })
}

// Keeps the row at the top of a window. Like the library's own, it lasts while the scroll is drawn.
fn with_top_row(name: Str, update: fn(edit Int)) {
  ui.with_state("top row", name, Int(0), try_decode<Int>, encode_to<Int>, update)
}

// Returns the top row that shows `span` on a screen of so many rows.
fn top_showing(span: Span, top: Int, rows: Size) -> Int {
  // Its first row is in sight, and as much of the rest as fits.
  claim result <= span.first and (span.end <= result + rows or result == span.first)
  claim if top <= span.first and span.end <= top + rows { result == top }

  min(max(top, span.end - rows), span.first)
}

// The library goes to an item, or by rows, but not to a row. So this counts down from the top.
fn scroll_to_row(name: Str, row: Int) {
  ui.scroll_to(name, 0)
  ui.scroll_by(name, row)
}

// These two only watch, and leave the event for the scroll.
fn pages_turned() -> Int {
  var pages = 0
  ui.on_event(event => {
    if event is :key(:page_down, :plain) { pages = 1 }
    if event is :key(:page_up, :plain) { pages = -1 }
    false
  })

  pages
}

fn wheel_turns() -> Int {
  var turns = 0
  ui.on_event(event => {
    :mouse(mouse) = event else return false
    if mouse.act is :scroll_down { turns = 1 }
    if mouse.act is :scroll_up { turns = -1 }
    false
  })

  turns
}
