// Puts moves and counts into words.
import ./column { ClampRow, Row, Slide }
import ./game { Game, Move, Tally }
import ./names { heading }

pub fn pages(count: Int) -> Text { count.with_noun("page", "pages") }

pub fn balance(tally: Tally) -> Text { "take {tally.takes}, lose {tally.loses}" }

// A move that could be made, as in "Tuck Bakers under Novak".
pub fn proposal(game: Game, move: Move) -> Text {
  match move {
    :slide(row, :tuck) => "Tuck {slid_page(game, row, :tuck)}"
    :slide(row, :withdraw) => "Withdraw {slid_page(game, row, :withdraw)}"
    :clamp(row) => "Clamp {clamped_pages(game, row)}"
    :pull => "Call a pull"
  }
}

fn slid_page(game: Game, row: Row, slide: Slide) -> Text {
  landing = game.column.landing(row, slide)
  (moved, passed) = (heading(game.column.leaves[row]), heading(game.column.leaves[landing]))
  match slide {
    :tuck if landing == row => "{moved} deeper"
    :tuck => "{moved} under {passed}"
    :withdraw if landing == row => "{moved} a notch"
    :withdraw => "{moved} over {passed}"
  }
}

fn clamped_pages(game: Game, row: ClampRow) -> Text {
  leaves = game.column.leaves
  "from {heading(leaves[row])} to {heading(leaves[row + column.clamp_span - 1])}"
}

pub fn glue_note(game: Game) -> Text {
  turns = game.turns_until_glue_dries() else return "and gets no weaker"
  "and weakens in {turns.with_noun("turn", "turns")}"
}
