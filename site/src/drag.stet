// A click on a page or a clamp tries a move. A drag tries one too, and makes it on letting go.
//
// A press starts in `begin`, and may become a drag in `follow`. If something breaks in, `interrupt`
// calls it off. Otherwise it comes to an Ending, and `end` says what that does.
import browser
import ./column { ClampRow, Slide, clamp_span, leaf_count }
import ./game { Game, Move }
import ./hand
import ./layout
import ./session

// How far a finger may slip in a tap, in pixels of the screen.
const longest_slip = 10.0

// How far a press has to go to become a drag, and a page to be slid, in the drawing's units.
const shortest_drag = 16.0
const shortest_slide = 16.0

pub type Piece = leaf(id: Int) | clamp(from: ClampRow)

data Press { piece: Piece, position: Game, pointer: Int, x: F64, y: F64, is_drag: Bool = false }

type Ending =
  // It was let go over the board.
  | released
  // It ended where the board couldn't follow it, which was off its edge or in a scroll.
  | escaped(x: F64, y: F64)
  // One finger lifted while another was still down.
  | pinched

// Rounding keeps a slip of just the longest length from being lost to an error in a fraction.
fn Press.is_slip(self, x: F64, y: F64) -> Bool { (x - @x).hypot(y - @y).round() <= longest_slip }

// A press that never became a drag is a tap if it's released, or if it escapes by just a slip.
fn Press.is_tap(self, ending: Ending) -> Bool {
  not @is_drag and match ending {
    :released => true
    :escaped(x, y) => @is_slip(x, y)
    :pinched => false
  }
}

var latest: Press? = none

// A press lapses if the game changes under it.
live press = if @latest?.position == session.position { @latest } else { none }

pub fn begin(piece: Piece, event: PointerEvent) {
  if event.button != 0 { return }
  (x, y) = (event.client_x, event.client_y)
  @latest = Press { piece, position: session.position, pointer: event.id, x, y }
}

// The event has to be the board's own, whose height gives the scale.
pub fn follow(event: PointerEvent) {
  held = @press else return
  if event.id != held.pointer { return }
  (x, y, scale) = (event.client_x, event.client_y, layout.height / event.height)
  (dx, dy) = ((x - held.x) * scale, (y - held.y) * scale)
  is_drag = held.is_drag or (not held.is_slip(x, y) and dx.abs() + dy.abs() >= shortest_drag)
  if not is_drag { return }

  @latest = Press { ..held, is_drag }
  if move_for(held.piece, dx, dy) is some(move) { hand.try_move(move) } else { hand.cancel() }
}

// A clamp is dragged up and down, which the browser would take for a scroll.
pub fn on_touch_move(event: BasicEvent) {
  if @press?.piece is some(:clamp(_)) { event.prevent_default() }
}

pub fn on_pointer_up(event: PointerEvent) {
  if @press?.pointer == event.id { end(:released) }
}

// A finger leaves whenever it lifts or a scroll begins, so its other events speak for it.
pub fn on_pointer_leave(event: PointerEvent) {
  if not event.touch { end(:escaped(event.client_x, event.client_y)) }
}

// The browser has taken the press over, to scroll or zoom. Android does that within a slip, so a
// press that's no drag is kept until `on_touch_end` hears where it ended.
pub fn on_pointer_cancel() {
  if @press?.is_drag == true { interrupt() }
}

// A finger that the board could follow has been released by now.
pub fn on_touch_end(event: BasicEvent) {
  touch = browser.event_of(event.handle)?.as<browser.TouchEvent>() else return
  if touch.touches.is_empty() and touch.changed_touches.first() is some(finger) {
    end(:escaped(finger.client_x, finger.client_y))
  } else {
    end(:pinched)
  }
}

// A key, a call or the browser broke in, so nothing is picked, and a drag is put back. This is
// apart from `end` because the proofs in app.stet can't follow a shortcut that might make a move.
pub fn interrupt() {
  if @press?.is_drag == true { hand.cancel() }
  @latest = none
}

fn end(ending: Ending) {
  ended = @press
  @latest = none
  held = ended else return
  if held.is_tap(ending) { return pick(held.piece) }
  if not held.is_drag { return }

  match ending {
    :released => if hand.can_confirm { hand.confirm() } else { hand.cancel() }

    // The drag's move stays on trial, to be confirmed or canceled.
    :escaped(_, _) | :pinched => {}
  }
}

fn pick(piece: Piece) {
  match piece {
    :leaf(id) => hand.try_leaf(id)
    :clamp(_) => hand.try_clamp(0)
  }
}

fn move_for(piece: Piece, dx: F64, dy: F64) -> Move? {
  game = session.position
  match piece {
    :leaf(id) => {
      row = try hand.own_row(id)

      // Both inward and downward mean a tuck, since a tuck goes both ways.
      travel = dy - dx * layout.side_of(game.to_move)
      slide: Slide = if travel > 0.0 { :tuck } else { :withdraw }
      if travel.abs() < shortest_slide or not game.column.can_slide(row, slide) { return none }
      :slide(row, slide)
    }
    :clamp(from) => {
      row = F64(from) + dy / layout.row_height
      :clamp(row.round().to_int_clamped(0, leaf_count - clamp_span))
    }
  }
}
