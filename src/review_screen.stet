// How the ticket went.
import extra/term_ui as ui
import ./app { Review }
import ./marking { Score }

pub fn show(review: Review) {
  ui.label(score_text(review.score))
  ui.spacer()
}

pub fn score_text(score: Score) -> Text {
  Score { dishes, changes } = score
  "Dishes {dishes.right}/{dishes.total} · Changes {changes.right}/{changes.total}"
}
