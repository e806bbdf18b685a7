import test_tabs { BrowserTab, css }
import ./playing { grips, hold, open_game, opening_grips, short_game, short_grips, trainee_moves }

with test_tabs

fn expect_short_game(tab: BrowserTab) {
  expect grips(tab) == short_grips
  expect tab.texts(css(".history li"))
    == ["White clamped from Dentists to Florists.", "Yellow tucked Florists under Patel."]
}

test "Enter on New game, again and again or held, leaves a game that's under way" {
  tab = open_game(short_game)
  tab.focus("New game")
  match each(some(2), some(3), some(6), none) {
    some(presses) => for _ in 0..presses { tab.press("enter") }
    none => hold(tab, "enter")
  }

  if tab.count(css("dialog")) == 1 { tab.press("escape") }
  expect_short_game(tab)
  tab.reload()
  expect_short_game(tab)

  tab.press_in("New game", "enter")
  for key in ["tab", "tab"] { tab.press(key) }
  expect tab.is_focused("Start")
  tab.press("enter")
  expect tab.is_disabled("Undo") and grips(tab) != short_grips
}

test "with no move made, or after a win, Enter twice starts a game" {
  (turns, button) = each((0, "New game"), (200, "New game"), (200, "Play again"))
  tab = open_game(trainee_moves(1, turns))
  before = grips(tab)
  tab.focus(button)
  for _ in 0..2 { tab.press("enter") }
  expect tab.count(css("dialog")) == 0 and tab.is_disabled("Undo")
  expect grips(tab) != before and grips(tab) != opening_grips
}
