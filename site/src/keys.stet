// Plays the game from the keyboard.
import widgets/shortcuts
import ./drag
import ./hand
import ./session
import ./sums

pub table Command | label: Str                                | keys: shortcuts.Keys {
  up              | "Pick the page above, or raise the clamp" | "up"
  down            | "Pick the page below, or lower the clamp" | "down"
  tuck            | "Tuck the page"                           | "t"
  withdraw        | "Withdraw the page"                       | "w"
  clamp           | "Pick the clamp"                          | "c"
  pull            | "Get ready to pull"                       | "p"
  sums_above      | "Show the sums for the bundle above"      | "shift+up"
  sums_below      | "Show the sums for the bundle below"      | "shift+down"
  cancel          | "Put it back"                             | "escape"
  undo            | "Undo"                                    | "u"
}

pub const commands = Command.all.map(id => shortcuts.Command { id, label: id.label, keys: id.keys })

var listener = shortcuts.Listener()

pub fn press(event: KeyEvent) {
  command = @listener.press(event, commands) else return
  drag.interrupt()
  match command {
    :up => step(-1)
    :down => step(1)
    :tuck => hand.try_slide(:tuck)
    :withdraw => hand.try_slide(:withdraw)
    :clamp => hand.try_clamp(0)
    :pull => hand.try_move(:pull)
    :sums_above => sums.step(-1)
    :sums_below => sums.step(1)
    :cancel => hand.cancel()

    // There's no redo, so a key that's held mustn't run back through the game.
    :undo => if not event.repeat { hand.undo() }
  }

  // Enter then makes the move. If there's none to make, it mustn't press whichever button had the
  // focus, which could be Undo.
  if session.is_players_turn and command is not :sums_above | :sums_below | :cancel | :undo {
    Window.focus(if hand.can_confirm { "confirm" } else { "controls" })
  }
}

fn step(rows: Int) {
  if hand.trial is some(:clamp(_)) { return hand.try_clamp(rows) }

  game = session.position
  own = game.column.leaves.filter(leaf => leaf.book == game.to_move)
  start = if rows > 0 { -1 } else { own.size }
  held = own.find_where(leaf => hand.held_leaf == leaf.id).map(at => Int(at)) else start
  next = own.get(held + rows) else return
  hand.try_leaf(next.id)

  // The sums go back to following the page in hand.
  sums.point_at(none)
}
