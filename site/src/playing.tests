// What the page tests share: ways to open the page, to play on it and to read it.
import json
import test_tabs { BrowserTab, css, open_blank_tab, open_tab }
import ./game { Move, Rules }
import ./record { Record, Rival }
import ./screens { Screen, resize }

pub fn save_game(
  tab: BrowserTab,
  moves: List<Move>,
  rival: Rival = :friend,
  seed: u32 = 1,
  rules: Rules = :revised,
) {
  tab.store(:local, "game", json.encode(Record { seed, moves, rival, rules }))
  tab.reload()
}

pub fn saved_game(tab: BrowserTab) -> Record {
  json.decode<Record>(tab.stored(:local, "game") else panic("nothing is saved"))
}

pub fn open_game(
  moves: List<Move>,
  rival: Rival = :friend,
  seed: u32 = 1,
  rules: Rules = :revised,
) -> BrowserTab {
  tab = open_tab("/")
  save_game(tab, moves, rival: rival, seed: seed, rules: rules)
  tab
}

pub fn open_save(text: Str) -> BrowserTab {
  tab = open_blank_tab()
  tab.store(:local, "game", text)
  tab.visit("/")
  tab
}

// Sound would move a test to Chromium, which is slow for one with many cases.
pub fn mute(tab: BrowserTab) { tab.store(:local, "muted", "true") }

pub fn open_muted(moves: List<Move>, seed: u32 = 1) -> BrowserTab {
  tab = open_game(moves, seed: seed)
  mute(tab)
  tab
}

// A touch screen gets larger buttons and words, which leave less room.
pub fn open_screen(has_touch: Bool, screen: Screen = :desktop) -> BrowserTab {
  tab = open_blank_tab()
  if has_touch { tab.add_touch_screen() }
  resize(tab, screen)
  mute(tab)
  tab.set_reduced_motion(true)
  tab.visit("/")
  tab
}

pub fn pick(tab: BrowserTab, heading: Str) { tab.click(css(".heading", text: heading)) }

pub fn tuck(tab: BrowserTab, heading: Str) {
  pick(tab, heading)
  tab.click("Make this move")
}

// The keys are written with spaces between them, as in "c up enter".
pub fn press_keys(tab: BrowserTab, keys: Str) {
  for key in keys.words() { tab.press(key) }
}

// Makes some of the `idle` moves by the keys.
pub fn idle_on(tab: BrowserTab, moves: [Move]) {
  for move in moves {
    tab.press("c")
    for _ in 0..6 { tab.press("up") }
    if move == :clamp(1) { tab.press("down") }
    tab.press("enter")
  }
}

// The last key of a chord such as "shift+up" repeats, as it does if a finger rests on it.
pub fn hold(tab: BrowserTab, chord: Str) {
  keys = chord.split('+').list()
  for key in keys { tab.key_down(key) }
  for _ in 0..10 { tab.key_repeat(keys[keys.size - 1]) }
  for key in keys.reversed() { tab.key_up(key) }
}

fn text_of(tab: BrowserTab, selector: Str) -> Text { tab.texts(css(selector)).join(" ") }

pub fn grips(tab: BrowserTab) -> Text { text_of(tab, ".contact") }
pub fn news(tab: BrowserTab) -> Text { text_of(tab, ".news") }
pub fn headline(tab: BrowserTab) -> Text { text_of(tab, "#controls h2") }
pub fn prompt(tab: BrowserTab) -> Text { text_of(tab, ".prompt") }
pub fn forecast(tab: BrowserTab) -> Text { text_of(tab, ".forecast") }
pub fn glue(tab: BrowserTab) -> Text { text_of(tab, ".glue") }
pub fn count(tab: BrowserTab) -> Text { text_of(tab, ".count") }
pub fn scores(tab: BrowserTab) -> Text { tab.texts(css(".score p")).join(", ") }

// The latest turn comes first.
pub fn history(tab: BrowserTab) -> List<Text> { tab.texts(css(".history li")) }
