// The move that a player is trying out. The board shows its result before it's made.
import ./column { ClampRow, Row, Slide }
import ./game { Aftermath, Game, Move }
import ./session

// A trial remembers its position, so that it lapses whenever the game changes under it.
data Trial { position: Game, move: Move }

var latest: Trial? = none

pub live trial: Move? = if @latest?.position == session.position { @latest?.move } else { none }
pub live can_confirm = @trial is some(move) and session.position.allows(move)

// A pull needs no preview, since the bundles that it would tear are marked already. A tenth move is
// shown before its snap.
pub live shown = match @trial {
  some(move) if @can_confirm and move != :pull => session.position.moved(move)
  else => session.scene?.game else session.position
}

pub live aftermath: Aftermath? = match @trial {
  some(move) if @can_confirm => session.position.aftermath(move)
  else => none
}

pub live held_leaf: Int? = match @trial {
  some(:slide(row, _)) => session.position.column.leaves[row].id
  else => none
}

pub fn try_move(move: Move) {
  if session.is_players_turn { @latest = Trial { position: session.position, move } }
}

// The row of this page, if it belongs to the book whose turn it is.
pub fn own_row(id: Int) -> Row? {
  game = session.position
  Row.of(try game.column.leaves.find_where(leaf => leaf.id == id and leaf.book == game.to_move))
}

pub fn try_leaf(id: Int) {
  row = own_row(id) else return
  slide: Slide = if session.position.column.can_slide(row, :tuck) { :tuck } else { :withdraw }
  try_move(:slide(row, slide))
}

pub fn try_slide(slide: Slide) {
  if @trial is some(:slide(row, _)) and session.position.column.can_slide(row, slide) {
    try_move(:slide(row, slide))
  }
}

// Moves the clamp by this many rows from where it's shown.
pub fn try_clamp(rows: Int) {
  if ClampRow.of(@shown.column.clamps.of(session.position.to_move) + rows) is some(row) {
    try_move(:clamp(row))
  }
}

pub fn cancel() { @latest = none }

pub fn confirm() {
  if @trial is some(move) and @can_confirm {
    cancel()
    session.play(move)
  }
}

pub fn undo() {
  cancel()
  session.undo()
}
