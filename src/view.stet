// What the screen shows, and what each key does.
import extra/term_ui as ui
import ./widgets

// This runs again after every key, so change the state only inside a handler, such as
// `if ui.is_pressed(…)`.
pub fn show() {
  widgets.menu_card()
  if ui.is_pressed(:char('q'), help: "quit") { ui.quit() }
  ui.key_help()
}
