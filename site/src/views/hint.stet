// One line under the board, which says what the player can do just now.
import ../rules/board { longest_band }
import ../state/hands
import ../state/stage

pub view Hint() {
  <p class="hint">{advice()}</p>
}

fn advice() -> Text {
  band = stage.shown_board.band
  if band.length() > longest_band - 20.0 { return "The band won't stretch any further." }

  let_go = if hands.is_held_by_arrows { "Press Enter" } else { "Let go" }
  for contact in band.contacts {
    if contact.post is :above(id) { return "{let_go} to hook the band on peg {id}." }
    if contact.post == :pinch { return "{let_go} to pluck it, or carry it over a peg." }
  }

  if hands.held_peg is some(id) {
    return if band.touches(id) {
      "The band slips off this peg when it stops bending around it."
    } else {
      "Push this peg into the band to split a span in two."
    }
  }

  "Swipe across the band to strum it. Drag a peg to retune it, or pull the band onto a loose peg."
}
