import test_tabs { css, open_tab, wait }
import ./deal
import ./game { Move }
import ./playing { forecast, headline, history, open_game, scores }
import ./positions { idle }
import ./search

with test_tabs

const best_tip = ".tip:first-of-type"

test "picking a tip tries its move, and doesn't make it" {
  tab = open_game([])
  tab.click("Directory assistance")
  wait(1s)
  expect tab.count(css(".tip")) == 3
  tab.click(css(best_tip))
  expect headline(tab) == tab.texts(css(".tip strong"))[0] and tab.is_disabled("Undo")
}

test "an outcome is told from the side of the book that's to move" {
  game = deal.deal(1)
  tip = Tip { move: :pull, sequel: [], profit: 0, winner: none }
  expect [2, 0, -1].map(profit => outcome(game, Tip { ..tip, profit }))
    == ["2 pages up", "even", "1 page down"]
  expect outcome(game, Tip { ..tip, profit: 1, winner: :white }) == "loses"
}

test "following the advice beats the trainee" {
  set_time_limit(120s)
  tab = open_tab("/")
  tab.set_frame_rate(2)
  tab.click("Directory assistance")
  wait(1s)
  var promise = "", warning = ""
  while not tab.is_visible("Play again") {
    promise = tab.texts(css(".outcome"))[0]
    tab.click(css(best_tip))
    warning = forecast(tab)
    tab.click("Make this move")
    wait(5s)
    expect tab.count(css(".leaf")) == 20
    expect tab.count(css(".contact")) == tab.count(css(".strap")) - 1
  }

  expect promise == "wins" and headline(tab) == "The Yellow Pages win"
  expect warning.ends_with(", and Yellow would win") and tab.count(css(".stamp.book-yellow")) == 1
  expect tab.count(css(".book-yellow .won")) == 10 and tab.count(css(".movable")) == 0
  tab.click("Play again")
  tab.click("Start")
  expect scores(tab) == "Yellow 0 of 10, White 0 of 10"
}

test "a tip's promise comes true when its turns are played out" {
  game = deal.deal(1).after(:clamp(16))
  tips = advice.tips(search.finished(game, advice.foresight))
  expect tips[0].profit > 0
  tip = tips[each(0, 1, 2)]
  tab = open_game([Move.clamp(16), tip.move] + tip.sequel.map(turn => turn.move))
  expect tab.count(css(".book-white .won")) - tab.count(css(".book-yellow .won")) == tip.profit
  expect history(tab).size == 4
}

test "at nine all, with one turn until the snap, all three tips say that they win" {
  tab = open_game(idle(99))
  tab.click("Directory assistance")
  wait(1s)
  expect tab.texts(css(".outcome")) == ["wins", "wins", "wins"]
  tab.click(css(best_tip))
  expect forecast(tab).ends_with(", and White would win")
}
