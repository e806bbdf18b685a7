import test_tabs { BrowserTab, css, open_blank_tab, open_tab, role, wait }
import ./game { Move }
import ./playing { grips, headline, open_game, opening_grips, short_game, short_grips, tuck }

with test_tabs

const unreadable = "Your saved game couldn't be read, so this is a new one."

fn dropped(turn: Int) -> Text {
  "Your saved game was damaged, so turn {turn} and any after it were dropped."
}

// A screen reader announces these as they appear.
fn alerts(tab: BrowserTab) -> List<Text> { tab.texts(role(:alert)) }

fn open_save(text: Str) -> BrowserTab {
  tab = open_blank_tab()
  tab.store(:local, "game", text)
  tab.visit("/")
  tab
}

test "a save that can't be read is reported until a move is made" {
  tab = open_save("not JSON")
  expect grips(tab) == opening_grips and alerts(tab) == [unreadable]
  tuck(tab, "Florists")
  expect alerts(tab) == []
  tab.reload()
  expect alerts(tab) == []
}

test "a first visit or a sound save reports nothing" {
  tab = if each(true, false) { open_tab("/") } else { open_game(short_game) }
  expect alerts(tab) == [] and not tab.has_text(css("main"), "saved game")
}

// The third move has Yellow tuck Novak, which is White's page.
const spoiled_game: List<Move> = short_game + [:slide(2, :tuck), :clamp(0)]

test "a move against the rules is reported by its turn, until Undo" {
  tab = open_game(spoiled_game)
  expect grips(tab) == short_grips and alerts(tab) == [dropped(3)]
  tab.click("Undo")
  expect tab.texts(css(".history li")) == ["Yellow tucked Florists under Patel."]
  expect alerts(tab) == []
}

test "the computer's move doesn't clear the report" {
  tab = open_game([:slide(7, :tuck), :slide(0, :tuck)], rival: :computer(:trainee))
  expect headline(tab) == "The Trainee is counting…" and alerts(tab) == [dropped(2)]
  wait(5s)
  expect headline(tab) == "Your move" and tab.count(css(".history li")) == 2
  expect alerts(tab) == [dropped(2)]
}
