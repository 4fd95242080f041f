import random
import test_tabs { BrowserTab, css, open_tab }
import ../page_helpers {
  drivers, open_club, open_form, open_small_club, replan, saved_club, set_field, stops, totals,
  waiting,
}
import ../rules/club { Club }
import ../rules/fan { Fan, FanId }
import ../rules/helpers { driver, planned_club, walker }

with test_tabs

fn start_adding(tab: BrowserTab, name: Str) {
  if not tab.is_visible("Use the middle") { tab.click("Add supporters") }
  tab.click("Use the middle")
  tab.type("Name", name)
}

fn mistake(tab: BrowserTab) -> Text {
  tab.click("Save")
  tab.texts(css("dialog .alert")).join("")
}

test "a driver, a passenger and a child are entered and planned" {
  tab = open_club(Club())
  start_adding(tab, " Ann ")
  tab.click("Has a car")
  tab.type("Fuel for 100 km, £", "12.50")
  tab.click("Save")
  start_adding(tab, "Bo")
  tab.click("One drink")
  tab.type("Trips", "Home only")
  tab.click("Add a child")
  tab.type("Name of child 1", "Kit")
  tab.click("Save")
  expect waiting(tab) == ["Ann", "Bo with Kit"]

  // The middle is 10.24 km from the road out, and the ground is 80 km further.
  replan(tab)
  expect totals(tab) == ["3/3", "1", "180", "£22.56"]
  expect stops(tab, "Ann", "home")
    == ["17:45 Leave the ground", "19:05 Bo with Kit home only", "19:07 Ann"]
}

test "each mistake on a supporter's form is explained, and nothing is saved until it's mended" {
  tab = open_small_club()
  start_adding(tab, " ")
  expect mistake(tab) == "Give them a name."
  tab.type("Name", "ANN")
  expect mistake(tab).starts_with("Someone else is called ANN.")
  tab.type("Name", "Flo")
  tab.type("Earliest", "16:30")
  expect mistake(tab) == "Cars leave in the 12 hours from full time, which is 17:00."
  tab.type("Earliest", "21:00")
  expect mistake(tab) == "The earliest time to leave is after the latest."
  tab.type("Latest", "00:30")
  tab.click("Add a child")
  expect mistake(tab) == "Give each child a name, or remove their row."
  tab.type("Name of child 1", "Max")
  tab.click("Has a car")
  tab.type("Seats, with the driver's", "")
  expect mistake(tab) == "Say how many seats the car has."
  tab.type("Seats, with the driver's", "1")
  expect mistake(tab) == "They need 2 seats themselves, and the car has 1."
  expect totals(tab)[0] == "6/6"
  tab.type("Seats, with the driver's", "2")
  expect mistake(tab) == "" and totals(tab)[0] == "6/8"
}

test "a form that's abandoned or unchanged leaves no trace" {
  tab = open_small_club()
  open_form(tab, "Ann")
  tab.type("Seats, with the driver's", "2")
  tab.press("escape")
  open_form(tab, "Ann")
  expect tab.value("Seats, with the driver's") == "5"
  tab.click("Save")
  expect tab.is_disabled("Undo")
}

test "a smaller car sheds passengers at once" {
  tab = open_small_club()
  set_field(tab, "Ann", "Seats, with the driver's", "3")
  expect waiting(tab) == ["Di", "Ed"]
}

test "a later start takes someone out of a car that would come too soon" {
  tab = open_small_club()
  set_field(tab, "Di", "Can't set off before", "12:39")
  expect waiting(tab) == ["Di"]
}

test "a child who's handed to another adult travels with them both ways" {
  tab = open_small_club()
  set_field(tab, "Cy", "Adult for child 1", "with Ed")
  expect stops(tab, "Ann", "out")[1..3] == ["12:19 Ed with Kit", "12:26 Cy"]
  expect stops(tab, "Ann", "home")[1..3] == ["18:32 Cy", "18:39 Ed with Kit"]
}

test "removing an adult asks about their children first" {
  tab = open_small_club()
  open_form(tab, "Cy")
  tab.click("Remove")
  expect tab.screen().contains("That also removes Kit.")
  tab.click("Remove them all")
  expect totals(tab)[0] == "4/4"
  tab.click("Undo")
  expect totals(tab)[0] == "6/6"
}

test "two tabs that add someone at the same time both get their way" {
  first = open_small_club()
  second = open_tab("/")
  start_adding(first, "Flo")
  start_adding(second, "Gus")
  first.click("Save")
  second.click("Save")
  expect waiting(first) == ["Flo", "Gus"]
}

fn hand_kit_to_ed(tab: BrowserTab) { set_field(tab, "Cy", "Adult for child 1", "with Ed") }

test "a form that was opened before another tab moved a child neither loses nor doubles them" {
  name = each("Cy", "Ed")
  first = open_small_club()
  second = open_tab("/")
  open_form(first, name)
  hand_kit_to_ed(second)
  expect mistake(first).starts_with("Their details have changed since you opened this.")
  expect stops(second, "Ann", "out")[1..3] == ["12:19 Ed with Kit", "12:26 Cy"]
}

test "removing an adult doesn't take a child whom another tab has just given them" {
  first = open_small_club()
  second = open_tab("/")
  open_form(first, "Ed")
  hand_kit_to_ed(second)
  first.click("Remove")
  expect first.has_text(css("dialog .alert"), "Their details have changed")
  expect stops(second, "Ann", "out")[1..3] == ["12:19 Ed with Kit", "12:26 Cy"]
}

test "a child who's meant for someone who has since been removed doesn't go to a newcomer" {
  first = open_small_club()
  second = open_tab("/")
  open_form(first, "Cy")
  first.type("Adult for child 1", "with Ed")
  open_form(second, "Ed")
  second.click("Remove")
  start_adding(second, "Gus")
  second.click("Save")
  expect mistake(first) == "Choose an adult for Kit." and waiting(first) == ["Gus"]
}

test "a newcomer doesn't take over the copied message of a driver who was removed" {
  tab = open_club(planned_club([walker(1, "Bo", 600), driver(2, "Ann", 100)]))
  tab.click("Copy message for Ann's car")
  open_form(tab, "Ann")
  tab.click("Remove")
  start_adding(tab, "Gus")
  tab.click("Has a car")
  tab.click("Save")
  replan(tab)
  expect tab.is_visible("I've told everyone in Ann's car")
  expect drivers(tab) == ["Gus's car"] and tab.count(css(".car .badge")) == 0
}

type Step = add | remove_last | undo | reload

test "whoever comes and goes, an id only ever stands for one person" {
  set_time_limit(120s)
  var rng = random.new(each(0..6))
  tab = open_small_club()
  var names = Map<FanId, Text>()
  for at in 0..25 {
    for fan in saved_club(tab).fans { names[fan.id] = fan.name }
    match Step.all[rng.below(Step.all.size)] {
      :add => {
        start_adding(tab, "Newcomer {at}")
        expect mistake(tab) == ""
      }
      :remove_last => {
        last = saved_club(tab).fans.last_where(fan => fan.heads() == 1) else continue
        open_form(tab, last.name)
        tab.click("Remove")
      }
      :undo => tab.press("ctrl+z")
      :reload => tab.reload()
    }

    expect saved_club(tab).fans.all(fan => (names.get(fan.id) else fan.name) == fan.name)
  }
}
