import test_tabs { css, wait }
import ../page_helpers { drop_out, open_small_club }

with test_tabs

test "the slider puts each car where its timetable says" {
  tab = open_small_club()
  expect tab.texts(css(".rehearsal p")) == ["12:06 0 of 5 aboard"]
    and tab.count(css(".moving")) == 0

  // Ann collects Cy and Kit at 12:26, and Di at 12:38.
  tab.type("Time of day", "26")
  expect tab.texts(css(".rehearsal p")) == ["12:32 4 of 5 aboard"]
  expect tab.attribute(css(".moving"), "transform") == "translate(500.0 300.0)"

  // Bo passes the road out at 20:30, and drops Di at 20:52.
  tab.click("Trip home")
  expect tab.texts(css(".rehearsal p")) == ["17:59 0 of 6 home"]
  tab.type("Time of day", "162")
  expect tab.texts(css(".rehearsal p")) == ["20:41 4 of 6 home"]
    and tab.texts(css(".moving")) == ["2"]
  expect tab.attribute(css(".moving"), "transform") == "translate(800.0 300.0)"
}

test "Play runs to the end, and starts again when the plan changes under it" {
  tab = open_small_club()
  tab.set_frame_rate(10)
  tab.click("Play")
  wait(12s)
  expect tab.texts(css(".rehearsal p")) == ["13:01 5 of 5 aboard"]
  tab.click("Play")
  wait(2s)
  expect tab.is_visible("Pause") and tab.count(css(".moving")) == 1
  drop_out(tab, "Ann")
  expect tab.count(css(".rehearsal")) == 0
  tab.click("Undo")
  expect tab.is_visible("Play") and tab.texts(css(".rehearsal p")) == ["12:06 0 of 5 aboard"]
}
