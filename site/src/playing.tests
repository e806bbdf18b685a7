// Steps that the page tests share. A first visit deals yywywyyywwwywywwywyw.
import json
import test_tabs { BrowserTab, css, open_blank_tab, open_tab }
import ./deal { deal }
import ./game { Move, Rules }
import ./opponent
import ./record { Record, Rival }
import ./search

pub fn save_game(
  tab: BrowserTab,
  moves: List<Move>,
  rival: Rival = :friend,
  seed: u32 = 1,
  rules: Rules = :revised,
) {
  tab.store(:local, "game", json.encode(Record { seed, moves, rival, rules }))
  tab.reload()
}

pub fn open_game(
  moves: List<Move>,
  rival: Rival = :friend,
  seed: u32 = 1,
  rules: Rules = :revised,
) -> BrowserTab {
  tab = open_tab("/")
  save_game(tab, moves, rival: rival, seed: seed, rules: rules)
  tab
}

// The first turns of a game between two trainees, or all of it if it ends sooner. Some tests pick a
// seed for how its game goes, and may need another if the trainee is tuned.
pub fn trainee_moves(seed: u32, turns: Int, rules: Rules = :revised) -> List<Move> {
  var game = deal(seed, rules: rules), moves = List<Move>()
  for _ in 0..turns {
    move = opponent.choose(search.finished(game, 1, pulls: :paying), :trainee, seed) else break
    game = game.after(move)
    moves.push(move)
  }

  moves
}

pub fn open_save(text: Str) -> BrowserTab {
  tab = open_blank_tab()
  tab.store(:local, "game", text)
  tab.visit("/")
  tab
}

// A touch screen gets larger buttons and words, which leave less room.
pub fn open_screen(has_touch: Bool) -> BrowserTab {
  tab = open_blank_tab()
  if has_touch { tab.add_touch_screen() }
  tab.store(:local, "muted", "true")
  tab.set_reduced_motion(true)
  tab.visit("/")
  tab
}

pub fn pick(tab: BrowserTab, heading: Str) { tab.click(css(".heading", text: heading)) }

pub fn tuck(tab: BrowserTab, heading: Str) {
  pick(tab, heading)
  tab.click("Make this move")
}

// The last key of a chord such as "shift+up" repeats, as it does if a finger rests on it.
pub fn hold(tab: BrowserTab, chord: Str) {
  keys = chord.split('+').list()
  for key in keys { tab.key_down(key) }
  for _ in 0..10 { tab.key_repeat(keys[keys.size - 1]) }
  for key in keys.reversed() { tab.key_up(key) }
}

pub fn grips(tab: BrowserTab) -> Text { tab.texts(css(".contact")).join(" ") }
pub fn headline(tab: BrowserTab) -> Text { tab.texts(css("#controls h2")).join(" ") }
pub fn forecast(tab: BrowserTab) -> Text { tab.texts(css(".forecast")).join(" ") }
pub fn count(tab: BrowserTab) -> Text { tab.texts(css(".count")).join(" ") }
pub fn scores(tab: BrowserTab) -> Text { tab.texts(css(".score p")).join(", ") }

// Each player moves their clamp to the top four pages, then one row down, then back, and so on.
pub fn idle(turns: Int) -> List<Move> { List.filled_by(turns, turn => Move.clamp(turn / 2 % 2)) }

// A pull after these takes 2, loses 0 and leaves three contacts.
pub const parting_game: List<Move> = [
  :slide(3, :tuck), :clamp(12), :clamp(16), :pull, :slide(11, :tuck),
]

// A pull after these takes 1, loses 2 and leaves five.
pub const clinging_game: List<Move> = [
  :slide(3, :tuck), :clamp(10), :slide(13, :tuck), :slide(17, :tuck),
]

pub const opening_grips = "12 13 14 5 18 11 12 13 14 16 17 18 19"

// Yellow tucks Florists, and White clamps from Dentists to Florists.
pub const short_game: List<Move> = [:slide(7, :tuck), :clamp(5)]
pub const short_grips = "2 3 4 5 27 56 38 11 12 13 14 16 17 18 19"
