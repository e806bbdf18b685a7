import test_tabs { css, wait }
import ./game { Move }
import ./playing { grips, headline, history, hold, open_game, open_muted, press_keys, scores }
import ./positions { opening_grips }

with test_tabs

test "every kind of move can be made by the keys" {
  tab = open_game([])
  press_keys(tab, "down down enter up up enter down down w enter c down enter")
  expect history(tab).reversed() == [
    "Yellow tucked Bakers under Novak.",
    "White tucked Vogel under Joiners.",
    "Yellow withdrew Bakers over Novak.",
    "White clamped from Novak to Dentists.",
  ]
}

test "a pull by the keys waits for Enter" {
  tab = open_game([:clamp(16)])
  tab.press("p")
  expect headline(tab) == "Call a pull"
  tab.press("enter")
  wait(2s)
  expect scores(tab) == "Yellow 1 of 10, White 2 of 10"
}

test "T turns a withdrawal back into a tuck, and U takes a move back" {
  tab = open_game([:slide(0, :tuck), :clamp(0)])
  press_keys(tab, "down w")
  expect headline(tab) == "Withdraw Anvils a notch"
  tab.press("t")
  expect headline(tab) == "Tuck Anvils deeper"
  tab.press("u")
  expect history(tab) == ["Yellow tucked Anvils deeper."]
}

test "the arrows stop at the end of the book" {
  tab = open_game([])
  press_keys(tab, "down up up")
  expect headline(tab) == "Tuck Anvils deeper"
}

test "Escape calls off a drag" {
  tab = open_game([])
  tab.point_at(css("#board"), -130.0, 264.0)
  tab.pointer_down()
  tab.point_at(css("#board"), -90.0, 264.0)
  tab.press("escape")
  tab.point_at(css("#board"), -80.0, 264.0)
  tab.pointer_up()
  expect headline(tab) == "Yellow to move" and grips(tab) == opening_grips
}

test "holding U takes back one move, and not the whole game" {
  tab = open_game([:clamp(0), :clamp(2), :clamp(3), :clamp(4)])
  hold(tab, "u")
  expect history(tab).size == 3
}

test "holding any key changes the game just as pressing it once does" {
  set_time_limit(120s)
  moves: List<Move> = [:clamp(0), :clamp(2), :clamp(16)]
  keys = Command.all.map(command => Text(command.keys)) + ["enter", "space"]
  (first, key) = (each("down", "c", "p"), keys[each(0..keys.size)])
  tab = open_muted(moves)
  press_keys(tab, "{first} {key}")
  once = tab.stored(:local, "game")

  tab.close()
  again = open_muted(moves)
  again.press(first)
  hold(again, key)
  expect again.stored(:local, "game") == once
}

test "holding an arrow runs through the book" {
  tab = open_game([])
  hold(tab, "down")
  expect headline(tab) == "Tuck Joiners under Wong"
}

test "Enter doesn't press Undo again when the move in hand can't be made" {
  tab = open_game([:clamp(0), :clamp(2), :clamp(3)])
  tab.click("Undo")
  tab.press("p")
  expect headline(tab) == "Call a pull" and tab.is_disabled("Make this move")
  tab.press("enter")
  expect history(tab).size == 2
}

test "after any key for a move, Enter makes the move in hand or does nothing" {
  set_time_limit(120s)
  (button, command) = (each("Undo", "New game"), each(Command.all))
  if command is :sums_above | :sums_below | :cancel | :undo { return }
  tab = open_muted([:clamp(0), :clamp(2)])
  tab.focus(button)
  tab.press(command.keys)
  made = tab.count(css("#confirm:enabled"))
  tab.press("enter")
  expect history(tab).size == 2 + made and tab.count(css("dialog")) == 0
}
