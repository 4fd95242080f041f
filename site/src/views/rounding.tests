// Fuel shares on the page, at each step of Round fuel shares.
import json
import test_tabs { BrowserTab, css, open_tab }
import ../page_helpers {
  finish_match, in_car, open_club, open_file, open_small_club, open_told_sample, set_field, to_tell,
  totals,
}
import ../rules/fan { Car, Fan }
import ../rules/fixture { Fixture }
import ../rules/helpers { driver, planned_club, test_fixture, walker }
import ../sample

with test_tabs

fn choose(tab: BrowserTab, step: Str) {
  tab.click("Club")
  tab.type("Round fuel shares", step)
  tab.click("Save")
}

fn chosen(tab: BrowserTab) -> Text {
  tab.click("Club")
  name = tab.value("Round fuel shares")
  tab.click("Cancel")
  name
}

// The last part of a car's message.
fn fuel(tab: BrowserTab, name: Str) -> List<Text> {
  tab.click("Read message for {name}'s car")
  text = tab.value("Message text")
  tab.click("Close")
  text.split_text("\n\n").list()[3].lines().map(line => Text(line))
}

fn card(tab: BrowserTab, name: Str) -> List<Text> {
  tab.texts(in_car(name, "details :is(li, .muted)"))
}

test "at 50p, Gordon's message, card and printout agree, and the total is as it was" {
  set_time_limit(120s)
  tab = open_tab("/")
  expect chosen(tab) == "exact" and fuel(tab, "Gordon").has("Kwame pays Gordon £5.46")
  tab.click(in_car("Gordon", "summary"))
  expect card(tab, "Gordon").last() == "Each seat on each trip costs the same."
  choose(tab, "£0.50")
  expect fuel(tab, "Gordon") == [
    "Fuel: £27.26 for 209.7 km, shares rounded to £0.50",
    "Gordon covers £6.26",
    "Lena pays Gordon £2.50",
    "Kwame pays Gordon £5.50",
    "Aisha pays Gordon £5.50",
    "Tom pays Gordon £2.50",
    "Danny pays Gordon £2.50",
    "Ken pays Gordon £2.50",
  ]

  shown = card(tab, "Gordon")
  expect shown == [
    "Gordon 2 seats £6.26",
    "Lena 1 seat £2.50",
    "Kwame 2 seats £5.50",
    "Aisha 2 seats £5.50",
    "Tom 1 seat £2.50",
    "Danny 1 seat £2.50",
    "Ken 1 seat £2.50",
    "Fuel shares rounded to £0.50.",
  ]

  expect totals(tab)[3] == "£183.48"
  tab.click(in_car("Gordon", "summary"))
  expect card(tab, "Gordon").is_empty()
  tab.set_printing(true)
  expect card(tab, "Gordon") == shown
}

test "at £1, each car is rounded by itself, and a small part comes to nothing" {
  set_time_limit(120s)
  tab = open_tab("/")
  choose(tab, "£1.00")
  expect fuel(tab, "Gordon").has("Aisha pays Gordon £5.00")
  expect fuel(tab, "Priya")[1..]
    == ["Priya covers £4.83", "Colin pays Priya £1.00", "Aisha pays Priya £3.00"]
  set_field(tab, "Priya", "Fuel for 100 km, £", "1.00")
  expect fuel(tab, "Priya")[0].starts_with("Fuel: £1.96 for ")
  expect fuel(tab, "Priya")[1..]
    == ["Priya covers £0.96", "Colin has nothing to pay", "Aisha pays Priya £1.00"]
}

test "at 10p, a part that's just under a half goes down, though it's a half to the penny" {
  set_time_limit(120s)
  tab = open_tab("/")
  choose(tab, "£0.10")
  lines = fuel(tab, "Carol")
  expect lines[0].starts_with("Fuel: £20.02 for ") and lines[0].ends_with("rounded to £0.10")
  expect lines[1..].sorted() == [
    "Carol covers £4.62",
    "Hugh pays Carol £2.20",
    "Ken pays Carol £2.20",
    "Marek pays Carol £4.40",
    "Rosa pays Carol £4.40",
    "Tilly pays Carol £2.20",
  ]
}

test "Bo's half goes up, a penny less goes down, and Ann alone covers it all" {
  ann = Fan { ..driver(1, "Ann", 100), car: Car { cents_per_100_km: 450 } }
  var club = planned_club([ann, walker(2, "Bo", 400)])
  club.set_fixture(Fixture { ..test_fixture, road_km: 73 })
  tab = open_club(club)
  choose(tab, "£1.00")
  expect fuel(tab, "Ann")[1..] == ["Ann covers £4.00", "Bo pays Ann £5.00"]
  set_field(tab, "Ann", "Fuel for 100 km, £", "4.49")
  expect fuel(tab, "Ann")[1..] == ["Ann covers £4.98", "Bo pays Ann £4.00"]
  set_field(tab, "Bo", "Trips", "Not coming")
  expect fuel(tab, "Ann")
    == ["Fuel: £8.98 for 200.0 km, shares rounded to £1.00", "Ann covers £8.98"]
}

test "a step marks a copied message, but moves nobody and lists nobody, and can be undone" {
  set_time_limit(120s)
  tab = open_told_sample()
  tab.click("Copy message for Gordon's car")
  unmoved = css(".car .legs, .car summary, .standing")
  before = tab.texts(unmoved)
  choose(tab, "£0.50")
  expect tab.texts(in_car("Gordon", ".badge")) == ["Changed since copied"]
  expect tab.texts(unmoved) == before and to_tell(tab).is_empty()
  tab.click("Undo")
  expect chosen(tab) == "exact" and tab.texts(in_car("Gordon", ".badge")) == ["Copied"]
}

test "the step is in the club's currency, and outlasts a reload, a file and the match" {
  set_time_limit(120s)
  tab = open_tab("/")
  tab.click("Club")
  tab.type("Round fuel shares", "£0.50")
  tab.type("Currency", "€ euro")
  expect tab.texts(css("dialog option"))[3..] == ["Exact", "€0.10", "€0.50", "€1.00"]
  tab.click("Save")
  lines = fuel(tab, "Gordon")
  expect lines[0].ends_with(", shares rounded to €0.50") and lines.has("Kwame pays Gordon €5.50")
  tab.reload()
  expect fuel(tab, "Gordon") == lines
  tab.click("Club")
  tab.click("Save to a file")
  other = open_tab("/", browser: "phone")
  open_file(other, tab.downloads()[0].text())
  expect fuel(other, "Gordon") == lines
  finish_match(other)
  expect chosen(other) == "fifty_cents"
}

test "a file from before there was a step opens at Exact, and so does a new club" {
  set_time_limit(120s)
  tab = open_small_club()
  choose(tab, "£0.50")
  old_file = json.encode(sample.wexcombe).replace(`"rounding":"exact",`, "")
  expect not old_file.contains("rounding")
  open_file(tab, old_file)
  tab.click("Replace it")
  expect chosen(tab) == "exact" and fuel(tab, "Gordon").has("Kwame pays Gordon £5.46")
  choose(tab, "£0.50")
  tab.click("Club")
  tab.click("Start an empty club")
  tab.click("Replace it")
  expect chosen(tab) == "exact"
}
