import test_tabs { BrowserTab, css, open_tab }
import ../page_helpers {
  absentees, drop_out, in_car, open_club, open_small_club, replan, saved_club, set_field,
  small_fans, stops, waiting, withdraw_car,
}
import ../rules/club { Club }
import ../rules/fan { Child, Fan }
import ../rules/helpers { driver, planned_club, walker }
import ../rules/message_model { expected_messages }

with test_tabs

test "a car's card has its stops and times for each leg" {
  tab = open_small_club()
  expect tab.texts(css(".car h2")) == ["Ann's car", "Bo's car"]
  expect stops(tab, "Ann", "out") == [
    "12:07 Ann",
    "12:19 Ed",
    "12:26 Cy with Kit",
    "12:38 Di home with Bo",
    "14:00 Reach the ground",
  ]
  expect stops(tab, "Ann", "home")
    == ["17:00 Leave the ground", "18:32 Cy with Kit", "18:39 Ed", "18:51 Ann"]
  expect stops(tab, "Bo", "out").is_empty() and tab.is_visible("Bo isn't making this trip.")
  expect stops(tab, "Bo", "home")
    == ["19:30 Leave the ground", "20:52 Di out with Ann", "21:14 Bo home only"]
  expect tab.attribute(in_car("Ann", "[data-leg=home] .seats"), "aria-label")
    == "4 of 5 seats taken"
  expect tab.count(in_car("Ann", ".seats .taken")) == 9
}

test "a card shows each share of the fuel" {
  tab = open_small_club()
  expect tab.texts(css("summary")) == ["Fuel £19.40 for 194.0 km", "Fuel £9.40 for 94.0 km"]
  tab.click(in_car("Ann", "summary"))
  expect tab.texts(in_car("Ann", ".shares li"))
    == ["Ann 2 seats £4.31", "Ed 2 seats £4.31", "Cy 4 seats £8.62", "Di 1 seat £2.16"]
}

test "a car's message has its times, addresses, other cars and shares" {
  tab = open_small_club()
  tab.click("Copy message for Ann's car")
  expect tab.copied() == """
    Ann's car
    Away at Rovers, kick-off 15:00

    Out
    12:07 Ann, driving
    12:19 Ed
    12:26 Cy with Kit, 3 Mill Lane
    12:38 Di (home with Bo)
    14:00 Reach the ground

    Home
    17:00 Leave the ground
    18:32 Cy with Kit, 3 Mill Lane
    18:39 Ed
    18:51 Ann, driving

    Fuel: £19.40 for 194.0 km
    Ann covers £4.31
    Ed pays Ann £4.31
    Cy pays Ann £8.62
    Di pays Ann £2.16
    """

  tab.reload()
  expect tab.texts(in_car("Ann", ".badge")) == ["Copied"] and tab.count(in_car("Bo", ".badge")) == 0
}

fn expect_every_message(tab: BrowserTab) {
  club = saved_club(tab)
  expected = expected_messages(club)
  expect expected.size > 1 and expected.size == tab.count(css(".car"))
  for at, car in club.plan().cars {
    tab.click("Copy message for {car.driver.name}'s car")
    expect tab.copied() == expected[at]
  }
}

test "every car in the sample copies its own whole message, before and after a cancellation" {
  set_time_limit(120s)
  tab = open_tab("/")
  tab.click("Pin Gita's car")
  expect_every_message(tab)
  withdraw_car(tab, "Bill")
  expect_every_message(tab)
  replan(tab)
  expect_every_message(tab)
}

test "a message can be read without copying it" {
  tab = open_small_club()
  tab.click("Read message for Bo's car")
  expect tab.value("Message text").contains("Out\nThis car doesn't make this trip.\n\nHome\n19:30")
  expect tab.count(css(".car .badge")) == 0
}

test "a message that's copied from its box counts as copied, but part of one doesn't" {
  tab = open_small_club()
  tab.click("Read message for Bo's car")
  tab.press_in("Message text", "ctrl+a")
  tab.press("shift+left")
  tab.press("ctrl+c")
  expect tab.count(css(".car .badge")) == 0
  tab.press("ctrl+a")
  tab.press("ctrl+c")
  tab.click("Close")
  drop_out(tab, "Ann")
  expect tab.texts(in_car("Bo", ".badge")) == ["Changed since copied"]
}

test "pointing at a car dims the other routes" {
  tab = open_small_club()
  tab.click("Trip home")
  tab.hover(in_car("Bo", "h2"))
  expect tab.attribute(css(".route.lit .stops"), "points") == "200,300 600,300"
  expect tab.texts(css(".home.dimmed .name")) == ["Ann", "Cy +1", "Ed"]
}

test "a copied message for a car that's no longer going is pointed out, until it's dealt with" {
  tab = open_small_club()
  tab.click("Copy message for Bo's car")
  expect tab.count(css(".reminder")) == 0
  drop_out(tab, "Bo")
  expect tab.has_text(
    css(".reminder"),
    "You copied a message for Bo's car, which is no longer going.",
  )
  tab.click("I've told everyone in Bo's car")
  expect tab.count(css(".reminder")) == 0
}

test "a child whose adult drops out doesn't travel alone, and isn't forgotten" {
  tab = open_small_club()
  set_field(tab, "Cy", "Trips", "Not coming")
  expect not tab.has_text(in_car("Ann", ".legs"), "Kit")
  expect tab.has_text(css(".reminder"), "Cy isn't coming, so there's no seat for Kit.")
  tab.click("Choose another adult for Kit")
  tab.type("Adult for child 1", "with Di")
  tab.click("Save")

  // Bo's two-seater can't bring both of them home, so neither is taken.
  expect waiting(tab) == ["Di with Kit"] and tab.count(css(".reminder")) == 0
}

fn advice(tab: BrowserTab) -> List<Text> { tab.texts(css("section.waiting :is(.offer > *, p)")) }

test "the waiting list puts Cover first, and says what Replan may change" {
  offer: List<Text> = [
    "Cover",
    "Looks for seats with the fewest people to tell, and shows you first.",
    "Replan looks for seats too, but may change any car that isn't pinned.",
  ]

  tab = open_small_club()
  drop_out(tab, "Bo")
  expect advice(tab) == offer + ["Nobody is given one leg without the other."]
  replan(tab)
  expect advice(tab) == offer and waiting(tab).size == 1
}

test "with no cars, there's no Cover, and it says to plan them" {
  var club = Club()
  club.save_fan(driver(1, "Ann", 100))
  expect advice(open_club(club))
    == ["Press Plan cars to look for seats. Nobody is given one leg without the other."]
}

test "a card shows its driver's earlier drives, and each leg's own detour" {
  ann = Fan { ..driver(1, "Ann", 500), drives: 3 }
  tab = open_club(planned_club([ann, Fan { ..walker(2, "Bo", 400), travel: :home_only }]))
  expect tab.texts(in_car("Ann", "hgroup p")) == ["3 drives this season"]
  expect tab.texts(in_car("Ann", ".detour")) == ["0.0 km detour", "6.0 km detour"]
}

test "those who aren't coming and those who are away are named, even while others wait" {
  expect absentees(open_small_club()).is_empty()
  var fans = small_fans()
  (fans[0].travel, fans[1].travel, fans[4].travel) = (:absent, :away, :away)
  fans[2].children[0].is_coming = false

  // These two would be staying home even if they were marked as coming.
  fans[0].children.push(Child { name: "Lou", is_coming: false })
  fans[1].children.push(Child { name: "Max", is_coming: false })
  tab = open_club(planned_club(fans))
  expect absentees(tab) == ["Not coming: Ann and Kit", "Away until further notice: Bo and Ed"]
  expect waiting(tab).size == 2
}

test "those who are away are named even when nobody is coming" {
  tab = open_club(planned_club([Fan { ..walker(1, "Ann", 100), travel: :away }]))
  expect absentees(tab) == ["Away until further notice: Ann"]
}
