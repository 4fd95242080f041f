import test_tabs { css }
import ../page_helpers { drivers, in_car, open_small_club, stops, waiting }

with test_tabs

test "a car that someone can't join says why" {
  tab = open_small_club()
  tab.click("Move Ed's seat home")
  expect tab.texts(css("dialog option:disabled")) == ["Bo's car (not enough seats)"]
  tab.click("Cancel")
  tab.click("Move Di's seat home")
  expect tab.texts(css("dialog option:disabled")) == ["Ann's car (leaves at the wrong time)"]
}

test "a seat out can't be given by hand without a seat home" {
  tab = open_small_club()
  tab.click("Move Di's seat out")
  tab.click("Free their seats")
  expect waiting(tab) == ["Di"]
  tab.click("Find seats for Di")
  tab.type("Car out", "Ann's car")
  tab.click("Save")
  expect tab.is_visible("Choose a car for the trip home too, or change their details to one way.")
  expect waiting(tab) == ["Di"]
  tab.type("Car home", "Bo's car")
  tab.click("Save")
  expect waiting(tab).is_empty() and tab.count(css("dialog")) == 0
}

test "a passenger takes their own car, and a family moves to it together" {
  tab = open_small_club()
  tab.click("Move Ed's seat out")
  tab.click("Have them drive")
  expect drivers(tab) == ["Ann's car", "Bo's car", "Ed's car"]
  tab.click("Move Cy's seat out")
  tab.type("Car home", "Ed's car")
  tab.click("Save")
  expect stops(tab, "Ed", "home")
    == ["17:00 Leave the ground", "18:32 Cy with Kit out with Ann", "18:39 Ed"]
  expect tab.attribute(in_car("Ann", "[data-leg=home] .seats"), "aria-label")
    == "1 of 5 seats taken"
}
