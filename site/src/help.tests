import test_tabs { css, open_tab }
import ./game { Rules }
import ./playing { open_game }

test "the example in the rules shows what its caption says" with test_tabs {
  tab = open_tab("/")
  tab.click("Rules")
  expect tab.texts(css("dialog .contact")) == ["24", "39"]
  expect tab.texts(css("dialog .leaf.tearing")) == ["Novak"]
  expect tab.texts(css("dialog .strap.tearing")) == ["63/40"]
  tab.click("Back to the books")
  expect tab.count(css("dialog")) == 0
}

test "the rules explain the snap and the riffle, and say if this game has neither" with test_tabs {
  rules = each(Rules.revised, Rules.original)
  tab = open_game([], rules: rules)
  tab.click("Rules")
  expect tab.has_text(css("dialog"), "When 10 turns in a row pass without a page changing books")
  expect tab.has_text(css("dialog"), "leaves fewer than 5 contacts")
  expect tab.has_text(css("dialog"), "no snap and no riffle") == (rules == :original)
}
