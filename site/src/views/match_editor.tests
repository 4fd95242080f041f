import test_tabs { css }
import ../page_helpers { open_small_club, stops, totals }

with test_tabs

test "a later, longer trip moves every time and cost" {
  tab = open_small_club()
  tab.click("Match details")
  tab.type("Opponent", "United")
  tab.type("Kick-off", "20:00")
  tab.type("Minutes to arrive early", "30")
  tab.type("Minutes until full time", "110")
  tab.type("Distance, km", "170")
  tab.type("Driving time, minutes", "120")
  tab.click("Save")
  expect tab.texts(css("h1")) == ["Away at United"] and totals(tab) == ["6/6", "2", "588", "£58.80"]
  expect stops(tab, "Ann", "out")[0] == "16:37 Ann"
  expect stops(tab, "Bo", "home")[0] == "00:20 Leave the ground"
  tab.click("Copy message for Bo's car")
  expect (tab.copied() else "").contains("00:20 next day Leave the ground")
}

test "match details that are half filled aren't saved" {
  tab = open_small_club()
  tab.click("Match details")
  tab.type("Opponent", "United")
  tab.type("Distance, km", "")
  tab.click("Save")
  tab.click("Cancel")
  expect tab.texts(css("h1")) == ["Away at Rovers"]
}
