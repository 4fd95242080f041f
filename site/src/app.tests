import test_tabs { css, open_tab, wait }
import ./page_helpers {
  club_file, drop_out, finish_match, nobody_to_tell, open_club, open_cover, open_small_club,
  to_tell, totals, waiting,
}
import ./rules/club { Club }

with test_tabs

test "a first visit shows the sample, already planned" {
  tab = open_tab("/")
  expect tab.texts(css("h1")) == ["Away at Northgate Rovers"]
  expect totals(tab)[0] == "40/40" and tab.count(css(".home")) == 34
}

test "the README's walk through the sample runs as it's shown" {
  set_time_limit(120s)
  tab = open_tab("/")
  expect totals(tab) == ["40/40", "8", "1,677", "£183.48"]
  tab.click("Copy message for Priya's car")
  tab.click("Everyone's been told")
  drop_out(tab, "Priya")
  expect totals(tab)[0] == "35/38" and waiting(tab) == ["Aisha with Zara", "Colin"]
  open_cover(tab)
  expect tab.is_visible("Dev would now drive.")
  tab.click("Accept")
  expect totals(tab) == ["38/38", "8", "1,676", "£194.20"]
  expect to_tell(tab) == ["Aisha", "Colin", "Dev", "Wendy"]
  for name in to_tell(tab) {
    tab.click("Copy note for {name}")
    tab.click("Told {name}")
    wait(1s)
  }

  expect tab.is_visible(nobody_to_tell)
  finish_match(tab)
  expect totals(tab)[0] == "0/40"
}

test "the totals count children, and each leg that's driven" {
  tab = open_small_club()

  // Ann drives 97 km twice, and Bo drives 94 km once, at 10p a kilometer.
  expect totals(tab) == ["6/6", "2", "288", "£28.80"]
  expect tab.is_visible("Arrive 14:00 · Kick-off 15:00 · Full time 17:00")
  expect totals(open_club(Club())) == ["0/0", "0", "0", "£0.00"]
}

test "the map draws each leg's routes, and numbers the stops in the order that they're reached" {
  tab = open_small_club()
  expect tab.attribute(css(".stops"), "points") == "100,300 300,300 400,300 600,300"
  expect tab.attribute(css(".last-hop"), "points") == "600,300 1000,300"
  expect tab.texts(css(".home .name")) == ["Ann", "Bo", "Cy +1", "Di", "Ed"]
  expect tab.texts(css(".home .symbol")) == ["1", "2", "3", "1"]
  expect tab.count(css(".home .away")) == 1
  expect tab.texts(css(".sign text")) == ["Rovers", "70 km →"]

  tab.click("Trip home")
  expect tab.count(css(`.stops[points="100,300 300,300 400,300"]`)) == 1
  expect tab.count(css(`.stops[points="200,300 600,300"]`)) == 1
  expect tab.texts(css(".home .symbol")) == ["1", "2", "1", "1", "2"]
}

test "every tab fits a phone" {
  tab = open_tab("/")
  tab.resize(360, 740)
  for name in ["Add supporters", "Supporters", "Season", "Cars", "Done"] {
    tab.click(name)
    expect not tab.overflows_horizontally(css("html"))
  }
}

test "when the browser can't save, the organizer is told and can carry on" {
  tab = open_small_club()
  tab.set_storage_full(true)
  tab.click("Pin Ann's car")
  expect tab.count(css(".car.pinned")) == 1 and tab.screen().contains("saved")
}

test "random use breaks nothing" {
  set_time_limit(120s)
  open_small_club().run_random_steps(80)
}

test "a save that was edited by hand to overfill a car still shows a plan that keeps the rules" {
  tab = open_small_club()
  saved = club_file(tab)
  tab.store(:local, "club", saved.replace(`"seats":5`, `"seats":1`))
  tab.reload()
  expect totals(tab)[0] == "2/6" and waiting(tab).size == 3
}

test "a save that's been damaged is reported" {
  tab = open_tab("/")
  tab.store(:local, "club", "\{\"fans\": [")
  tab.reload()
  expect tab.screen().contains("couldn't be read")
}
