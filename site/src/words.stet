// Puts moves and counts into words.
import ./column { Book, ClampRow, Leaf, Row, Slide }
import ./game { Game, Move }
import ./names { heading }
import ./record { Record, Turn }

pub fn pages(count: Int) -> Text { count.with_noun("page", "pages") }

pub fn player(book: Book, record: Record) -> Text {
  if record.computer_for(book) is some(level) { return "The {level.title}" }
  if record.rival == :friend { names.color(book) } else { "You" }
}

// A move that could be made, as in "Tuck Bakers under Novak".
pub fn proposal(game: Game, move: Move) -> Text {
  match move {
    :slide(row, :tuck) => "Tuck {slid_page(game, row, :tuck)}"
    :slide(row, :withdraw) => "Withdraw {slid_page(game, row, :withdraw)}"
    :clamp(row) => "Clamp {clamped_pages(game, row)}"
    :pull => "Call a pull"
  }
}

// A turn that was taken, with its snap and its riffle.
pub fn report(turn: Turn, record: Record) -> Text {
  aftermath = turn.aftermath()
  move_report(turn, record) + match (aftermath.snap?.pages, aftermath.riffle is not none) {
    (some(leaves), true) => " The snap traded {pair(leaves)}, and brought a riffle."
    (some(leaves), false) => " The snap traded {pair(leaves)}."
    (none, true) => " That brought a riffle."
    (none, false) => ""
  }
}

// A move that was made, as in "You tucked Bakers under Novak."
fn move_report(turn: Turn, record: Record) -> Text {
  game = turn.before
  who = player(game.to_move, record)
  tally = game.tally(game.to_move)
  deed = match turn.move {
    :slide(row, :tuck) => "tucked {slid_page(game, row, :tuck)}"
    :slide(row, :withdraw) => "withdrew {slid_page(game, row, :withdraw)}"
    :clamp(row) => "clamped {clamped_pages(game, row)}"
    :pull => "pulled"
  }

  // The computer shows its count whenever it could have pulled.
  if record.computer_for(game.to_move) is not none and game.allows(:pull) {
    "{who} counted {tally.takes} to take and {tally.loses} to lose, then {deed}."
  } else if turn.move == :pull {
    "{who} {deed}, took {pages(tally.takes)} and lost {tally.loses}."
  } else {
    "{who} {deed}."
  }
}

pub fn pair(leaves: (Leaf, Leaf)) -> Text { "{heading(leaves.0)} and {heading(leaves.1)}" }

fn slid_page(game: Game, row: Row, slide: Slide) -> Text {
  landing = game.column.landing(row, slide)
  (moved, passed) = (heading(game.column.leaves[row]), heading(game.column.leaves[landing]))
  match slide {
    :tuck if landing == row => "{moved} deeper"
    :tuck => "{moved} under {passed}"
    :withdraw if landing == row => "{moved} a notch"
    :withdraw => "{moved} over {passed}"
  }
}

fn clamped_pages(game: Game, row: ClampRow) -> Text {
  leaves = game.column.leaves
  "from {heading(leaves[row])} to {heading(leaves[row + column.clamp_span - 1])}"
}

// This and `snap_note` are the scoreboard's countdowns, and both stop once a book has won.
pub fn glue_note(game: Game) -> Text? {
  if game.winner is not none { return none }
  turns = game.turns_until_glue_weakens() else return "and gets no weaker"
  "and weakens in {turns.with_noun("turn", "turns")}"
}

pub fn snap_note(game: Game) -> Text {
  turns = game.turns_until_snap() else return "Old rules: no snap"
  if game.winner is not none { return "Game over" }
  "{turns.with_noun("turn", "turns")} until the snap"
}
