// A click on a page or a clamp tries a move. A drag tries one too, and makes it on letting go.
import browser
import ./column { ClampRow, Slide, clamp_span, leaf_count }
import ./game { Game, Move }
import ./hand
import ./layout
import ./session

// To be a drag, a press has to stray further than a finger slips, in pixels of the screen, and also
// travel some way in the drawing.
const longest_slip = 10.0
const least_travel = 16.0

pub type Piece = leaf(id: Int) | clamp(from: ClampRow)

data Press { piece: Piece, position: Game, pointer: Int, x: F64, y: F64, is_drag: Bool = false }

// Rounding keeps a slip of just the longest length from being lost to an error in a fraction.
fn Press.is_near(self, x: F64, y: F64) -> Bool { (x - @x).hypot(y - @y).round() <= longest_slip }

var latest: Press? = none

// A press lapses if the game changes under it.
live press = if @latest?.position == session.position { @latest } else { none }
pub live holds_clamp = @press?.piece is some(:clamp(_))

pub fn begin(piece: Piece, event: PointerEvent) {
  if event.button != 0 { return }
  (x, y) = (event.client_x, event.client_y)
  @latest = Press { piece, position: session.position, pointer: event.id, x, y }
}

// The event has to be the board's own, whose height gives the scale.
pub fn follow(event: PointerEvent) {
  held = @press else return
  if event.id != held.pointer { return }
  scale = layout.height / event.height
  (dx, dy) = ((event.client_x - held.x) * scale, (event.client_y - held.y) * scale)
  is_slip = held.is_near(event.client_x, event.client_y) or dx.abs() + dy.abs() < least_travel
  if not held.is_drag and is_slip { return }

  @latest = Press { ..held, is_drag: true }
  if move_for(held.piece, dx, dy) is some(move) { hand.try_move(move) } else { hand.cancel() }
}

pub fn finish(event: PointerEvent) {
  held = @press else return
  if event.id != held.pointer { return }
  @latest = none
  if held.is_drag {
    if hand.can_confirm { hand.confirm() } else { hand.cancel() }
  } else {
    pick(held.piece)
  }
}

fn pick(piece: Piece) {
  match piece {
    :leaf(id) => hand.try_leaf(id)
    :clamp(_) => hand.try_clamp(0)
  }
}

// A drag that strays off the board leaves its move on trial, to be confirmed or canceled. A click
// that only slips off it still picks.
pub fn let_go(x: F64, y: F64) {
  if @press is some(held) and not held.is_drag and held.is_near(x, y) { pick(held.piece) }
  @latest = none
}

// The browser has taken the press over, to scroll or zoom. Android does that within a slip, so a
// press that's no drag is kept until `lift` hears where it ended.
pub fn give_way() {
  if @press?.is_drag == true { abandon() }
}

pub fn lift(event: BasicEvent) {
  touch = browser.event_of(event.handle)?.as<browser.TouchEvent>() else return
  if touch.touches.is_empty() and touch.changed_touches.first() is some(finger) {
    let_go(finger.client_x, finger.client_y)
  } else {
    @latest = none
  }
}

pub fn abandon() {
  if @press?.is_drag == true { hand.cancel() }
  @latest = none
}

fn move_for(piece: Piece, dx: F64, dy: F64) -> Move? {
  game = session.position
  match piece {
    :leaf(id) => {
      row = try hand.own_row(id)

      // Both inward and downward mean a tuck, since a tuck goes both ways.
      travel = dy - dx * layout.side_of(game.to_move)
      slide: Slide = if travel > 0.0 { :tuck } else { :withdraw }
      if travel.abs() < least_travel or not game.column.can_slide(row, slide) { return none }
      :slide(row, slide)
    }
    :clamp(from) => {
      row = F64(from) + dy / layout.row_height
      :clamp(row.round().to_int_clamped(0, leaf_count - clamp_span))
    }
  }
}
