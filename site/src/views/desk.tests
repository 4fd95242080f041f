import json
import test_tabs { BrowserTab, css, open_tab, wait }
import ../page_helpers {
  drivers, drop_out, in_car, open_club, open_form, open_small_club, replan, saved_club, small_fans,
  stops, totals, waiting, withdraw_car,
}
import ../rules/club { Club, MatchId }
import ../rules/fan { Fan, FanId }
import ../rules/fixture { Fixture }
import ../rules/helpers { driver, planned_club }

with test_tabs

test "when a driver cancels, everyone who relied on them waits until the replan" {
  tab = open_small_club()
  drop_out(tab, "Ann")
  expect waiting(tab) == ["Cy with Kit", "Di", "Ed"] and tab.is_visible("4 people need a ride")
  expect totals(tab) == ["1/5", "1", "94", "£9.40"] and tab.count(css(".home .waiting")) == 3
  expect tab.is_focused("Replan")

  replan(tab)
  expect drivers(tab) == ["Ed's car", "Bo's car"] and totals(tab)[0] == "5/5"
  expect tab.is_visible("Ed will now drive. Passengers changed in 1 car.")
}

test "a driver who can't drive needs a seat too, and whoever is left out is told why" {
  tab = open_small_club()
  withdraw_car(tab, "Bo")
  replan(tab)
  expect waiting(tab) == [
    "Bo No ride home: no driver with room can leave at 19:00–20:00.",
    "Di No ride home: no driver with room can leave at 19:30–20:00.",
  ]
  expect not stops(tab, "Ann", "out").join(" ").contains("Di")
}

test "a pinned car keeps the place of someone who has lost their ride home" {
  tab = open_small_club()
  tab.click("Pin Ann's car")
  drop_out(tab, "Bo")
  expect tab.texts(in_car("Ann", "[data-leg=out] .kept")) == ["Keeping a place for Di"]
  tab.click("Pin Ann's car")
  expect tab.count(css(".kept")) == 0
}

test "a pinned car survives a replan that would otherwise change its driver" {
  fans = [driver(1, "Ann", 100), Fan { ..driver(2, "Bo", 200), drives: 1 }]
  var club = planned_club(fans)
  club.save_fan(Fan { ..fans[0], drives: 2 })
  tab = open_club(club)
  tab.click("Pin Ann's car")
  replan(tab)
  expect tab.is_visible("No better plan was found, so nothing has changed.")
  tab.click("Pin Ann's car")
  replan(tab)
  expect drivers(tab) == ["Bo's car"] and tab.is_visible("Bo will now drive. Ann needn't drive.")
}

test "after a small edit Cars suggests a replan, until one has found nothing better" {
  set_time_limit(120s)
  tab = open_tab("/")
  tab.press_in("Tom's home", "left")
  expect tab.texts(css(".standing"))
    == ["Everyone still has a seat. Things have changed, so a replan may do better."]
  replan(tab)
  expect tab.is_visible("No better plan was found, so nothing has changed.")
  expect tab.texts(css(".standing"))
    == ["Everyone has a seat. Pin the cars that are settled, and copy their messages."]
}

test "a message that's out of date is marked, until Undo makes it true again" {
  tab = open_small_club()
  expect tab.is_disabled("Undo")
  tab.click("Copy message for Ann's car")
  drop_out(tab, "Bo")
  expect tab.texts(in_car("Ann", ".badge")) == ["Changed since copied"]
  tab.press("ctrl+z")
  expect tab.texts(in_car("Ann", ".badge")) == ["Copied"] and totals(tab)[0] == "6/6"
  tab.click("Redo")
  tab.reload()
  expect drivers(tab) == ["Ann's car"]
}

test "two tabs share one plan, and Undo can't erase the other's work" {
  first = open_small_club()
  second = open_tab("/")
  first.click("Pin Ann's car")
  second.click("Pin Bo's car")
  expect first.count(css(".car.pinned")) == 2 and first.is_disabled("Undo")
}

test "the sample still seats everyone after its biggest car drops out" {
  tab = open_tab("/")
  withdraw_car(tab, "Bill")
  replan(tab)
  expect totals(tab)[0] == "40/40" and not drivers(tab).has("Bill's car")
}

test "when a car far down the page cancels, those who are left waiting come into view" {
  tab = open_tab("/")
  tab.resize(1280, 720)
  drop_out(tab, "Gita")
  wait(1s)
  list = tab.bounding_box(css("#waiting"))
  bar = tab.bounding_box(css(".bar"))
  expect bar.y + bar.height <= list.y and list.y + list.height <= 720.0
}

type Edit = address | pin | kickoff | finish | other_club

fn edited(take club: Club, made: Edit) -> Club {
  match made {
    :address => club.change_fan(FanId(3), fan => fan.address = "The Station")
    :pin => club.set_pinned(FanId(2), true)
    :kickoff => club.set_fixture(Fixture { ..club.fixture, kickoff: 14 * 60 })
    :finish => club.finish_match(MatchId(7))
    :other_club => club = planned_club([driver(9, "Flo", 100)])
  }

  club
}

// A window that's busy isn't told of a save.
test "whatever another window saves during a replan, and whenever, it's kept" {
  set_time_limit(120s)
  (made, is_heard) = (each(Edit.all), each(true, false))
  var club = planned_club(small_fans())
  club.change_fan(FanId(1), fan => fan.travel = :absent)
  tab = open_club(club)
  for delay in [0ms, 20ms, 40ms, 55ms, 100ms] {
    tab.store(:local, "club", json.encode(club))
    tab.reload()
    tab.click("Replan")
    wait(delay)
    (found, theirs) = (saved_club(tab), edited(saved_club(tab), made))
    tab.store(:local, "club", json.encode(theirs), is_heard: is_heard)
    wait(200ms)
    var taken_in = copy theirs
    taken_in.replan()
    is_refused = tab.screen().contains("The club changed while Replan was searching")
    expect saved_club(tab) == if is_refused or found != club { theirs } else { taken_in }

    // Undo mustn't bring back the club from before their save, either.
    if is_refused { expect tab.is_disabled("Undo") }
  }
}

test "Tom's new address outlasts a replan in another window, which says so and can be tried again" {
  set_time_limit(120s)
  first = open_tab("/")
  second = open_tab("/")
  drop_out(first, "Priya")
  open_form(second, "Tom")
  second.type("Pickup address", "The Station")
  first.click("Replan")
  wait(40ms)
  second.click("Save")
  wait(100ms)
  expect first.screen().contains("so Replan has changed nothing") and totals(first)[0] == "35/38"
  replan(first)
  for tab in [first, second] {
    tab.reload()
    open_form(tab, "Tom")
    expect tab.value("Pickup address") == "The Station" and totals(tab)[0] == "38/38"
  }
}

test "a pin that's set in the same window during a replan stays, and Replan changes nothing" {
  set_time_limit(120s)
  tab = open_tab("/")
  drop_out(tab, "Priya")
  tab.click("Replan")
  wait(40ms)
  tab.click("Pin Bill's car")
  wait(100ms)
  expect tab.texts(css(".pinned h2")) == ["Bill's car"] and totals(tab)[0] == "35/38"
  expect tab.is_visible(
    "The club changed while Replan was searching, so Replan has changed nothing. Press it again."
  )
}

test "a dialog that's asked for during a replan opens on the new plan, and can be saved" {
  tab = open_small_club()
  drop_out(tab, "Ann")
  tab.click("Replan")
  wait(40ms)
  tab.click("Match details")
  wait(100ms)
  tab.type("Opponent", "United")
  tab.click("Save")
  expect totals(tab)[0] == "5/5" and tab.texts(css("h1")) == ["Away at United"]
}
