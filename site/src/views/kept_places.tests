// What a replan does with the places that pinned cars are keeping.
import test_tabs { BrowserTab, css, open_tab }
import ../page_helpers { drivers, drop_out, in_car, open_club, passengers, replan, totals, waiting }
import ../rules/fan { Fan }
import ../rules/fan_form { Mood }
import ../rules/helpers { driver, planned_club, walker }

with test_tabs

fn kept(tab: BrowserTab) -> List<Text> { tab.texts(css(".car .kept")) }

fn open_pinned_sample() -> BrowserTab {
  tab = open_tab("/")
  for car in drivers(tab) { tab.click("Pin {car}") }
  tab
}

test "with the whole sample pinned, two whose places were being kept drive in place of Stu" {
  set_time_limit(120s)
  tab = open_pinned_sample()
  drop_out(tab, "Stu")
  expect tab.texts(in_car("Priya", ".kept")) == ["Keeping a place for Colin"]
  expect tab.texts(in_car("Wendy", ".kept")) == ["Keeping a place for Yusuf"]
  replan(tab)
  expect totals(tab)[..2] == ["39/39", "9"] and kept(tab).is_empty()
  expect passengers(tab, "Colin", "out").is_empty()
  expect passengers(tab, "Colin", "home") == ["Frank", "Mei"]
  expect passengers(tab, "Yusuf", "out") == ["Bea with Finn", "Danny"]
  expect passengers(tab, "Yusuf", "home").is_empty()

  // Their passengers take up the places that were kept for the other trip.
  expect passengers(tab, "Bill", "out") == ["Frank", "Mei", "Nadia with Sami and Leila"]
  expect passengers(tab, "Bill", "home").has("Bea with Finn")
  expect passengers(tab, "Gordon", "home").has("Danny")
  expect passengers(tab, "Priya", "out").is_empty() and tab.count(css(".car.pinned")) == 7
}

test "someone who's riding in a pinned car isn't asked to drive, and whoever waits keeps their place" {
  set_time_limit(120s)
  tab = open_pinned_sample()
  drop_out(tab, "Priya")
  replan(tab)
  expect totals(tab)[0] == "36/38" and drivers(tab).has("Colin's car")
  expect tab.count(in_car("Colin", "li.driving")) == 2
  expect waiting(tab) == [
    "Aisha with Zara No ride home: Maureen could drive them, but has a place in Owen's pinned car.",
  ]
  expect tab.texts(in_car("Gordon", "[data-leg=out] .kept"))
    == ["Keeping a place for Aisha with Zara"]
  expect passengers(tab, "Owen", "out").has("Maureen")
}

fn staying_on(id: Int, name: Str, seats: Int = 4) -> Fan {
  Fan { ..driver(id, name, 500, seats: seats), leaving: Mood.stay.leaving }
}

// Di was going out with Ann, whose car is pinned, and home with Ed, who has now dropped out.
fn replan_without_ed(newcomers: [Fan], dis_seats: Int = 4) -> BrowserTab {
  var club = planned_club([
    Fan { ..driver(1, "Ann", 500), leaving: Mood.hurry.leaving },
    Fan { ..staying_on(2, "Di", seats: dis_seats), drives: 1 },
    Fan { ..staying_on(3, "Ed"), travel: :home_only },
  ])
  for fan in newcomers { club.save_fan(fan) }
  tab = open_club(club)
  tab.click("Pin Ann's car")
  drop_out(tab, "Ed")
  expect kept(tab) == ["Keeping a place for Di"]
  replan(tab)
  tab
}

test "someone whose place is being kept drives rather than wait" {
  tab = replan_without_ed([])
  expect drivers(tab) == ["Ann's car", "Di's car"] and tab.count(in_car("Di", "li.driving")) == 2
  expect tab.texts(css(".pinned h2")) == ["Ann's car"] and kept(tab).is_empty()
}

test "someone whose place is being kept isn't asked to drive just because it's their turn" {
  tab = replan_without_ed([Fan { ..staying_on(4, "Flo"), drives: 9, travel: :home_only }])
  expect drivers(tab) == ["Ann's car", "Flo's car"]
  expect passengers(tab, "Ann", "out") == ["Di"] and passengers(tab, "Flo", "home") == ["Di"]
}

test "a kept place that's given up for a drive can be filled only by hand" {
  tab = replan_without_ed([Fan { ..walker(4, "Gus", 500), travel: :out_only }], dis_seats: 1)
  expect drivers(tab) == ["Ann's car", "Di's car"]
  expect waiting(tab) == ["Gus No ride out: Ann's car has room, but it's pinned."]
  replan(tab)
  tab.click("Find seats for Gus")
  tab.type("Car out", "Ann's car")
  tab.click("Save")
  expect passengers(tab, "Ann", "out") == ["Gus"] and totals(tab)[0] == "3/3"
}
