// Plays the drill on a screen with no terminal.
import random
import extra/term_ui as ui
import extra/tui { Frame }
import ./app { App }
import ./keyboard { first_table, page_down, second_table, to_ticket }
import ./party { Party }
import ./helpers { january, orders, talk_of }
import ./typing { Draft }
import ./view

// The screens on which nothing may be cut short.
pub type Columns = Int where 30 <= it <= 100
pub type Rows = Int where 12 <= it <= 30

pub data Player { state: App, session: ui.Session, can_save: Bool = true }

pub fn Player.new(take state: App, size: (Int, Int) = (80, 24)) -> Player {
  Player { state, session: ui.Session.new(size) }
}

// Returns a player who has heard the first table's talk, and has its blank ticket.
pub fn at_ticket(take state: App, size: (Int, Int) = (80, 24)) -> Player {
  var trainee = Player.new(state, size)
  _ = trainee.press(to_ticket(trainee.state.party.diners.size))
  trainee
}

// Returns a player who has just heard a table whose ticket is "PH XE", "RA NP XE" and "".
pub fn at_sample_ticket(size: (Int, Int) = (80, 24)) -> Player {
  heard = talk_of(3, [
    (0, orders(:ramen, [:extra_egg])),
    (2, orders(:udon)),
    (1, :same_as(0, :add(:no_peanuts))),
    (2, :cancel),
    (0, :switch_to(:pho)),
  ])

  var rng = random.new(1)
  guests = Party.new([:mei, :omar, :sam], heard, edit rng)
  at_ticket(App.starting_with(guests, rng), size)
}

// Returns a player whose second ticket has just lost two amendments, and made them the weak spot.
pub fn at_weak_spot(size: (Int, Int) = (80, 24), can_save: Bool = true) -> Player {
  var trainee = Player { ..Player.new(App.new(3, 3), size), can_save }
  _ = trainee.press(first_table)
  _ = trainee.press(second_table)
  trainee
}

pub fn Player.frame_after(edit self, keys: Str) -> Frame {
  @session.send_keys(keys)
  @session.render((edit provider) => with ui.View = edit provider {
    view.show(edit @state, january(7), _ => @can_save)
  })
}

// Returns the text on the screen after these keys.
pub fn Player.press(edit self, keys: Str) -> Text { @frame_after(keys).text() }

pub fn Player.draft(self) -> Draft {
  :writing(draft) = @state.stage else panic("the ticket was sent")
  draft
}

// Pages down until all of `text` has been seen, in order. Each word has to be on a screen with the
// one before it, so no row can have been skipped or cut short.
pub fn Player.can_read(edit self, text: Str) -> Bool {
  words = text.words().list()
  var seen = 1, screen = @press("")
  loop {
    while unwrapped(screen).contains("{words[seen - 1]} {words[seen]}") {
      seen += 1
      if seen == words.size { return true }
    }

    next = @press(page_down)
    if next == screen { return false }
    screen = next
  }
}

// Returns a screen as one line without its borders and scroll bars, so that wrapped words can be
// searched for.
pub fn unwrapped(screen: Str) -> Text {
  screen.replace("│", " ").replace("┃", " ").words().list().join(" ")
}
