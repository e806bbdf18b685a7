import test_tabs { css, open_tab }

test "the example in the rules shows what its caption says" with test_tabs {
  tab = open_tab("/")
  tab.click("Rules")
  expect tab.texts(css("dialog .contact")) == ["24", "39"]
  expect tab.texts(css("dialog .leaf.tearing")) == ["Novak"]
  expect tab.texts(css("dialog .strap.tearing")) == ["63/40"]
  tab.click("Back to the books")
  expect tab.count(css("dialog")) == 0
}
