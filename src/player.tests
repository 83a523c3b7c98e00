// Plays the drill on a screen with no terminal.
import extra/term_ui as ui
import ./app { App }
import ./view

pub data Player { state: App, session: ui.Session }

pub fn Player.new(take state: App, size: (Int, Int) = (80, 24)) -> Player {
  Player { state, session: ui.Session.new(size) }
}

// Returns the text on the screen after these keys.
pub fn Player.press(edit self, keys: Str) -> Text {
  @session.send_keys(keys)
  @session.render((edit provider) => with ui.View = edit provider { view.show(edit @state) }).text()
}

// Returns a screen as one line without its borders, so that wrapped words can be searched for.
pub fn unwrapped(screen: Str) -> Text { screen.replace("│", " ").words().list().join(" ") }
