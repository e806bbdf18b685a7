import test_tabs { css, open_tab }
import ./playing { pick }

with test_tabs

test "on a phone, the scores, the whole column and the buttons show at once" {
  tab = open_tab("/")
  (width, height) = each((360, 740), (390, 780))
  tab.resize(width, height)
  pick(tab, "Florists")
  expect not tab.overflows_horizontally(css("html"))
  for target in [css(".score.book-white small"), "Make this move"] {
    box = tab.bounding_box(target)
    expect box.x + box.width <= F64(width) and box.y + box.height <= F64(height)
  }

  expect not tab.bounding_box(css("#leaf-19 .paper")).overlaps(tab.bounding_box(css("#controls")))
}

test "no run of clicks and keys breaks the page or loses a leaf" {
  set_time_limit(240s)
  tab = open_tab("/")
  tab.run_random_steps(150)
  expect tab.count(css("#board .leaf")) == 20
}
