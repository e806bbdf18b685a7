import json
import test_tabs { BrowserTab, css, open_tab, wait }
import ./playing {
  grips, headline, history, hold, open_game, open_screen, press_keys, save_game, saved_game, tuck,
}
import ./positions { opening_grips, short_game, short_grips, trainee_moves }
import ./record { Record }
import ./screens { Screen, resize }

with test_tabs

test "a new game asks first, and is dealt afresh" {
  tab = open_game([:clamp(3)])
  tab.click("New game")
  tab.click("Not now")
  expect headline(tab) == "White to move"
  tab.click("New game")
  tab.click("Start")
  expect tab.is_disabled("Undo") and grips(tab) != opening_grips
}

test "a new game is against the rival who was chosen" {
  tab = open_tab("/")
  tab.click("New game")
  tab.click("The Supervisor")
  tab.click("Start")
  tuck(tab, "Anvils")
  expect headline(tab) == "The Supervisor is counting…"
}

fn expect_short_game(tab: BrowserTab) {
  expect grips(tab) == short_grips
  expect history(tab)
    == ["White clamped from Dentists to Florists.", "Yellow tucked Florists under Patel."]
}

test "Enter on New game, again and again or held, leaves a game that's under way" {
  tab = open_game(short_game)
  tab.focus("New game")
  match each(some(2), some(3), some(6), none) {
    some(presses) => for _ in 0..presses { tab.press("enter") }
    none => hold(tab, "enter")
  }

  if tab.count(css("dialog")) == 1 { tab.press("escape") }
  expect_short_game(tab)
  tab.reload()
  expect_short_game(tab)

  tab.press_in("New game", "enter")
  tab.press_in("Not now", "tab")
  expect tab.is_focused("Start")
  tab.press("enter")
  expect tab.is_disabled("Undo") and grips(tab) != short_grips
}

// The spot is given as shares of the button's width and height.
fn tap_new_game_twice(tab: BrowserTab, across: F64, down: F64, pause: Duration) {
  size = tab.bounding_box("New game")
  (x, y) = (size.width * across, size.height * down)
  tab.finger_down("New game", x, y)
  button = tab.bounding_box("New game")
  tab.finger_up()
  wait(pause)

  dialog = tab.bounding_box(css("dialog"))
  tab.finger_down(css("dialog"), button.x + x - dialog.x, button.y + y - dialog.y)
  tab.finger_up()
  wait(1s)
}

test "two taps on one spot of New game leave a game, and New game and then Start ends it" {
  set_time_limit(120s)
  tab = open_screen(true)
  save_game(tab, short_game)
  screen = each(
    Screen.sideways, Screen.narrow_sideways, Screen.wide_sideways, Screen.tiny_sideways,
    Screen.narrow_upright, Screen.desktop,
  )
  resize(tab, screen)
  pause = each(600ms, 5s)
  for (across, down) in [(0.5, 0.5), (0.1, 0.1), (0.9, 0.1), (0.1, 0.8), (0.9, 0.8)] {
    tap_new_game_twice(tab, across, down, pause)
    if tab.count(css("dialog")) == 1 { tab.press("escape") }
    expect_short_game(tab)
  }

  tab.reload()
  expect_short_game(tab)
  for button in ["New game", "Start"] { tab.tap(button) }
  expect tab.count(css("dialog")) == 0 and tab.is_disabled("Undo")
}

test "with no move made, or after a win, Enter twice starts a game" {
  (turns, button) = each((0, "New game"), (200, "New game"), (200, "Play again"))
  tab = open_game(trainee_moves(1, turns))
  before = grips(tab)
  tab.focus(button)
  for _ in 0..2 { tab.press("enter") }
  expect tab.count(css("dialog")) == 0 and tab.is_disabled("Undo")
  expect grips(tab) != before and grips(tab) != opening_grips
}

// Only Start and Undo are meant to take turns away.
fn expect_enter_keeps_game(tab: BrowserTab, game: Record) {
  if tab.count(css("button:focus", text: "Start")) == 1 or tab.is_focused("Undo") { return }
  for _ in 0..4 { tab.press("enter") }
  hold(tab, "enter")

  saved = saved_game(tab)
  expect saved.seed == game.seed and saved.moves[..game.moves.size] == game.moves
}

test "wherever else the focus is on the page, Enter keeps every turn of a game that's under way" {
  set_time_limit(120s)
  tab = open_game(short_game)
  tab.focus("Rules")
  for _ in 0..each(0..8) { tab.press("tab") }
  expect_enter_keeps_game(tab, Record { moves: short_game })
}

test "wherever else the focus is in the dialog, Enter keeps a game, however it got under way" {
  set_time_limit(120s)
  game = Record { rival: each(Rival.friend, Rival.computer(:trainee)), moves: short_game[..1] }
  is_begun_elsewhere = each(false, true)
  tab = open_game(if is_begun_elsewhere { [] } else { game.moves }, rival: game.rival)
  tab.click("New game")
  if is_begun_elsewhere { tab.store(:local, "game", json.encode(game)) }
  press_keys(tab, each("", "down", "up", "tab", "tab shift+tab", "escape"))
  expect_enter_keeps_game(tab, game)
}

const rivals: List<Text> = ["The Temp", "The Trainee", "The Operator", "The Supervisor", "A friend"]

fn chosen(tab: BrowserTab) -> List<Text> { rivals.filter(rival => tab.is_checked(rival)) }

test "the temp is listed first, but a first visit has the trainee chosen" {
  tab = open_tab("/")
  tab.click("New game")
  labels = tab.texts(css("dialog label"))
  expect labels.size == rivals.size and chosen(tab) == ["The Trainee"]
  for at, rival in rivals { expect labels[at].starts_with(rival) }
  expect tab.texts(css("dialog small"))[0] == "Moves by chance, and can't wait to pull."
}

test "the temp can be chosen, waits a moment before it answers, and is kept as the rival" {
  tab = open_tab("/")
  for button in ["New game", "The Temp", "Start"] { tab.click(button) }
  tuck(tab, "Anvils")
  wait(500ms)
  expect headline(tab) == "The Temp is counting…"
  wait(5s)
  expect headline(tab) == "Your move" and history(tab)[0].starts_with("The Temp ")
  tab.reload()
  tab.click("New game")
  expect chosen(tab) == ["The Temp"]
}

test "the focus starts on the rival who is chosen, and the up arrow reaches the temp" {
  tab = open_tab("/")
  tab.press_in("New game", "enter")
  expect tab.is_focused("The Trainee")
  tab.press("up")
  expect tab.is_focused("The Temp") and chosen(tab) == ["The Temp"]
}

test "Enter on the temp's choice doesn't end a game" {
  tab = open_game(short_game)
  for button in ["New game", "The Temp"] { tab.click(button) }
  tab.press_in("The Temp", "enter")
  expect chosen(tab) == ["The Temp"]
  tab.click("Not now")
  expect_short_game(tab)
}
