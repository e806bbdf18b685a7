import test_tabs { css, open_tab, wait }
import ./playing { forecast, headline, mute, news, pick, scores }

test "a first visit goes as README.md shows" with test_tabs {
  tab = open_tab("/")
  mute(tab)
  pick(tab, "Florists")
  expect headline(tab) == "Tuck Florists under Patel"
  expect tab.texts(css(".strap.tearing")) == ["53/40", "74/40"]
  expect forecast(tab) == "A pull after this would take 1 and lose 1"

  tab.click("Make this move")
  wait(2s)
  expect news(tab)
    == "The Trainee counted 1 to take and 1 to lose, then clamped from Usman to Joiners."
  expect forecast(tab) == "A pull now would take 2 and lose 3"

  tab.click("Call a pull")
  wait(2s)
  expect scores(tab) == "Yellow 2 of 10, White 3 of 10"
  wait(5s)
  expect news(tab).ends_with("then pulled.") and scores(tab) == "Yellow 2 of 10, White 4 of 10"

  tab.click("Undo")
  expect forecast(tab) == "A pull now would take 2 and lose 3"
  tab.click("Directory assistance")
  wait(1s)
  expect tab.count(css(".tip")) == 3
  tab.click(css(".tip:first-of-type"))
  expect tab.is_enabled("Make this move")
}
