// How the page is laid out, on paper and on screens of different widths.
import test_tabs { css, open_tab }
import ../page_helpers { in_car, open_small_club }

with test_tabs

test "a printout has a car's fuel shares, and no zoom buttons" {
  tab = open_small_club()
  expect tab.is_visible("Zoom in") and tab.texts(in_car("Bo", ".shares li")).is_empty()
  tab.set_printing(true)
  expect tab.texts(in_car("Bo", ".shares li")) == ["Bo 1 seat £4.70", "Di 1 seat £4.70"]
  expect not tab.is_visible("Zoom in")
}
