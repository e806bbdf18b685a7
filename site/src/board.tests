import test_tabs { css, open_tab }

with test_tabs

// The figures here were worked out by hand from this deal, which is yywywyyywwwywywwywyw.
test "every contact shows its grip, and every bundle its strain" {
  tab = open_tab("/")
  expect tab.texts(css(".contact")).join(" ") == "12 13 14 5 18 11 12 13 14 16 17 18 19"
  expect tab.texts(css(".strap.book-yellow")).join(" ")
    == "12/80 27/40 23/120 23/40 27/40 33/40 37/40"
  expect tab.texts(css(".strap.book-white")).join(" ")
    == "25/40 19/40 29/120 25/40 30/80 35/40 19/40"
}
