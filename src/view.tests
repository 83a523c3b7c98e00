// A Session runs the view with no terminal.
import ./menu { Change, Dish }

test "the menu gives every code" {
  var session = ui.Session.new((80, 24))
  screen = session.render((edit provider) => with ui.View = edit provider { show() }).text()
  for dish in Dish.all { expect screen.contains("{dish.code} {dish.label}") }
  for change in Change.all { expect screen.contains("{change.code} {change.label}") }
}
