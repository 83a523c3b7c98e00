// The table from above, and the one remark that's being said.
import extra/term_ui as ui
import extra/tui { Frame, Style }
import ./party { Line, Party }
import ./widgets

const place_width = 12
const picture_rows = 6
const bubble_columns = 64

// On a smaller screen, the picture and the bubble make way for the words.
const columns_needed = bubble_columns
const rows_needed = 18

const nodded_at = Style { color: :cyan, bold: true, underline: true }
const wood = Style { color: :yellow }

pub fn show(guests: Party, at: Size) {
  ui.with_size((columns, rows) => {
    if columns >= columns_needed and rows >= rows_needed {
      show_in_full(guests, at)
    } else {
      show_compactly(guests, at)
    }
  })
}

fn show_in_full(guests: Party, at: Size) {
  line = guests.lines[at]
  ui.column(gap: 1, () => {
    ui.spacer()
    ui.canvas(height: :fixed(picture_rows), (edit frame) => draw_table(edit frame, guests, line))
    ui.row(() => {
      ui.spacer()
      speech_bubble(guests, line)
      ui.spacer()
    })

    position(guests, at)
    ui.spacer()
  })
}

// Each remark's scroll has its own name, so that it starts at its top.
fn show_compactly(guests: Party, at: Size) {
  line = guests.lines[at]
  ui.scroll("remark {at}", () => {
    ui.text(widgets.attribution(guests, line))
    ui.text("“{line.words}”", style: widgets.strong)
    ui.label("")
    position(guests, at)
  })
}

fn position(guests: Party, at: Size) {
  ui.label("Remark {at + 1} of {guests.lines.size}", style: widgets.muted, align: :center)
}

fn speech_bubble(guests: Party, line: Line) {
  title = widgets.attribution(guests, line)
  ui.panel(title, width: :fixed(bubble_columns), height: :fixed(6), padding: (2, 0), () => {
    ui.label("")
    ui.text("“{line.words}”", style: widgets.strong, align: :center)
  })
}

// The seats go clockwise from the top left.
fn draw_table(edit frame: Frame, guests: Party, line: Line) {
  per_side = guests.diners.size.ceil_div(2)
  width = per_side * place_width
  left = (frame.columns - width) / 2
  frame.put(left - 1, 1, "╭{"─".repeat(width)}╮", wood)
  for row in 2..=3 { frame.put(left - 1, row, "│{" ".repeat(width)}│", wood) }
  frame.put(left - 1, 4, "╰{"─".repeat(width)}╯", wood)

  for seat in 0..guests.diners.size {
    is_on_top = seat < per_side
    place = if is_on_top { seat } else { 2 * per_side - 1 - seat }
    middle = left + place * place_width + place_width / 2
    style = if seat == line.seat {
      widgets.current
    } else if line.nods_at == seat {
      nodded_at
    } else {
      Style {}
    }

    name = " {seat + 1} {guests.name_at(seat)} "
    frame.put(middle - name.size / 2, if is_on_top { 0 } else { 5 }, name, style)
    frame.put(middle - 3, if is_on_top { 2 } else { 3 }, "╰──╯//", widgets.muted)
  }
}
