import test_tabs { BrowserTab, css, wait }
import ../page_helpers { absentees, open_club, open_small_club, totals }
import ../rules/club { Club }

with test_tabs

fn cells(tab: BrowserTab, column: Int) -> List<Text> {
  tab.texts(css("tbody td:nth-child({column})"))
}

test "the Supporters table has everyone's wishes and rides" {
  tab = open_small_club()
  tab.click("Supporters")
  expect cells(tab, 1) == ["Ann 5-seater", "Bo 2-seater", "Cy with Kit", "Di", "Ed 4-seater"]
  expect cells(tab, 3)[2..4] == ["17:00–18:00", "19:30–20:00"]
  expect cells(tab, 4) == ["Driving", "Driving", "Ann", "Ann, then Bo", "Ann"]
  expect tab.value("Trips for Bo") == "home_only"
}

test "a driver who decides to stay over leaves their passengers needing a ride" {
  tab = open_small_club()
  tab.click("Supporters")
  tab.type("Trips for Ann", "Out only")
  expect cells(tab, 4) == ["Driving", "Driving", "Needs a ride", "Ann, then Bo", "Needs a ride"]
  expect totals(tab)[0] == "3/6"
}

test "being away has a short name under Supporters, and its full one under Cars" {
  tab = open_small_club()
  tab.click("Supporters")
  expect tab.texts(css(`[aria-label="Trips for Ed"] option`))
    == ["Both ways", "Out only", "Home only", "Not coming", "Away"]
  tab.type("Trips for Ed", "Away")
  tab.click("Cars")
  expect absentees(tab) == ["Away until further notice: Ed"]
}

test "searching for a child finds their adult" {
  tab = open_small_club()
  tab.click("Supporters")
  tab.type("Find a supporter", "kit")
  wait(1s)
  expect cells(tab, 1) == ["Cy with Kit"]
  tab.click("Edit Cy")
  expect tab.value("Name of child 1") == "Kit"
}

test "an empty club is told how to begin" {
  tab = open_club(Club())
  expect tab.is_visible("Start with your supporters") and tab.is_disabled("Plan cars")
  tab.click("Supporters")
  expect tab.is_visible("Nobody yet. Press Add supporters, above the map.")
}
