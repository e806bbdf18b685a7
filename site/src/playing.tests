// Steps that the page tests share.
import json
import test_tabs { BrowserTab, css, open_blank_tab, open_tab }
import ./game { Move, Rules }
import ./record { Record, Rival }

pub fn save_game(
  tab: BrowserTab,
  moves: List<Move>,
  rival: Rival = :friend,
  seed: u32 = 1,
  rules: Rules = :revised,
) {
  tab.store(:local, "game", json.encode(Record { seed, moves, rival, rules }))
  tab.reload()
}

pub fn open_game(
  moves: List<Move>,
  rival: Rival = :friend,
  seed: u32 = 1,
  rules: Rules = :revised,
) -> BrowserTab {
  tab = open_tab("/")
  save_game(tab, moves, rival: rival, seed: seed, rules: rules)
  tab
}

pub fn open_save(text: Str) -> BrowserTab {
  tab = open_blank_tab()
  tab.store(:local, "game", text)
  tab.visit("/")
  tab
}

// A touch screen gets larger buttons and words, which leave less room.
pub fn open_screen(has_touch: Bool) -> BrowserTab {
  tab = open_blank_tab()
  if has_touch { tab.add_touch_screen() }
  tab.store(:local, "muted", "true")
  tab.set_reduced_motion(true)
  tab.visit("/")
  tab
}

pub fn pick(tab: BrowserTab, heading: Str) { tab.click(css(".heading", text: heading)) }

pub fn tuck(tab: BrowserTab, heading: Str) {
  pick(tab, heading)
  tab.click("Make this move")
}

// The last key of a chord such as "shift+up" repeats, as it does if a finger rests on it.
pub fn hold(tab: BrowserTab, chord: Str) {
  keys = chord.split('+').list()
  for key in keys { tab.key_down(key) }
  for _ in 0..10 { tab.key_repeat(keys[keys.size - 1]) }
  for key in keys.reversed() { tab.key_up(key) }
}

pub fn grips(tab: BrowserTab) -> Text { tab.texts(css(".contact")).join(" ") }
pub fn headline(tab: BrowserTab) -> Text { tab.texts(css("#controls h2")).join(" ") }
pub fn forecast(tab: BrowserTab) -> Text { tab.texts(css(".forecast")).join(" ") }
pub fn count(tab: BrowserTab) -> Text { tab.texts(css(".count")).join(" ") }
pub fn scores(tab: BrowserTab) -> Text { tab.texts(css(".score p")).join(", ") }
