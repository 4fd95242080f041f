import test_tabs { css, open_tab }
import ../page_helpers { open_file, open_small_club, totals }

with test_tabs

test "the map's width and the currency change the figures" {
  tab = open_small_club()
  tab.click("Club")
  tab.type("Width of the map, km", "10")
  tab.type("Currency", "€ euro")
  tab.click("Save")
  expect totals(tab) == ["6/6", "2", "236", "€23.60"]
  expect tab.texts(css(".scale")) == ["2 km"]
  expect tab.attribute(css(".scale path"), "d") == "M 0 -7 V 0 H 200 V -7"
}

test "a club that's saved to a file opens in another browser" {
  tab = open_small_club()
  tab.click("Pin Bo's car")
  tab.click("Club")
  tab.click("Save to a file")
  other = open_tab("/", browser: "phone")
  open_file(other, tab.downloads()[0].text())
  expect totals(other) == totals(tab) and other.count(css(".car.pinned")) == 1
}

test "opening a file that isn't a club changes nothing" {
  tab = open_small_club()
  open_file(tab, `{"name": "A shopping list"}`)
  expect tab.is_visible("That isn't a club that this page saved, so nothing has changed.")
  expect totals(tab)[0] == "6/6"
}

test "the untouched sample goes without a question, but real work doesn't" {
  fresh = open_tab("/", browser: "phone")
  fresh.click("Start your own club")
  expect totals(fresh)[0] == "0/0" and not fresh.is_visible("Start your own club")

  tab = open_small_club()
  tab.click("Club")
  tab.click("Start an empty club")
  tab.press("escape")
  expect totals(tab)[0] == "6/6"
  tab.click("Load the sample")
  tab.click("Replace it")
  expect totals(tab)[0] == "40/40"
}
