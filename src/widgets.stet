// Styles and parts that several screens share.
import extra/term_ui as ui
import extra/tui { Run, Style }
import ./menu { Change, Dish, Item }
import ./party { Line, Party }
import ./talk { Seat }

pub const strong = Style { bold: true }
pub const muted = Style { dim: true }
pub const current = Style { color: :cyan, bold: true, reverse: true }
pub const right = Style { color: :green, bold: true }
pub const wrong = Style { color: :red, bold: true }
pub const dietary = Style { color: :magenta, bold: true }

pub fn diner_at(guests: Party, seat: Seat) -> Text { "{guests.name_at(seat)} (seat {seat + 1})" }

pub fn attribution(guests: Party, line: Line) -> Text {
  speaker = diner_at(guests, line.seat)
  other = line.nods_at else return speaker
  "{speaker}, nodding at {diner_at(guests, other)}"
}

fn code_style(item: Item) -> Style {
  if item is :change(change) and change.is_dietary { dietary } else { strong }
}

// Three columns of 16, and the gaps between them.
const menu_columns_needed = 50

pub fn menu_card() {
  ui.panel("Menu", padding: (1, 0), () => ui.with_size(height: :fit, (columns, _) => {
    if columns >= menu_columns_needed { ui.row(gap: 1, menu_sections) } else { menu_sections() }
  }))
}

fn menu_sections() {
  menu_column("Dishes", Dish.all.map(dish => Item.dish(dish)))
  menu_column("Dietary requests", changes(is_dietary: true))
  menu_column("Other changes", changes(is_dietary: false))
}

fn changes(is_dietary: Bool) -> List<Item> {
  Change.all.filter(change => change.is_dietary == is_dietary).map(change => Item.change(change))
}

fn menu_column(title: Str, items: [Item]) {
  ui.column(width: :fill, () => {
    ui.label(title, style: muted)
    for item in items {
      code = Run { text: item.code(), style: code_style(item) }
      ui.styled_text([code, Run { text: " {item.label()}" }], wraps: false)
    }
  })
}
