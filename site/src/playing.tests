// Steps that the page tests share. A first visit deals yywywyyywwwywywwywyw.
import json
import test_tabs { BrowserTab, css, open_tab }
import ./game { Move }
import ./record { Record, Rival }

pub fn open_game(moves: List<Move>, rival: Rival = :friend) -> BrowserTab {
  tab = open_tab("/")
  tab.store(:local, "game", json.encode(Record { moves, rival }))
  tab.reload()
  tab
}

pub fn pick(tab: BrowserTab, heading: Str) { tab.click(css(".heading", text: heading)) }

pub fn tuck(tab: BrowserTab, heading: Str) {
  pick(tab, heading)
  tab.click("Make this move")
}

pub fn grips(tab: BrowserTab) -> Text { tab.texts(css(".contact")).join(" ") }
pub fn headline(tab: BrowserTab) -> Text { tab.texts(css("#controls h2")).join(" ") }
pub fn forecast(tab: BrowserTab) -> Text { tab.texts(css(".forecast")).join(" ") }
pub fn scores(tab: BrowserTab) -> Text { tab.texts(css(".score p")).join(", ") }

pub const opening_grips = "12 13 14 5 18 11 12 13 14 16 17 18 19"
