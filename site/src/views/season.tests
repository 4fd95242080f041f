import test_tabs { BrowserTab, css, in_row, open_tab, wait }
import ../page_helpers {
  absentees, drivers, drop_out, open_club, open_file, open_form, open_small_club, replan, set_field,
  small_fans, totals,
}
import ../rules/helpers { driver, planned_club }

with test_tabs

fn cells(tab: BrowserTab) -> List<Text> { tab.texts(css("tbody td")) }

fn row(tab: BrowserTab, name: Str) -> List<Text> { tab.texts(in_row(name, css("td"))) }

fn count_drives(tab: BrowserTab) {
  tab.click("Season")
  tab.click("Finish this match")
  tab.click("Count the drives")
  tab.click("Save")
}

test "finishing a match counts one drive for each driver, once" {
  tab = open_small_club()
  tab.click("Season")
  expect cells(tab) == ["Ann", "0", "Driving", "Bo", "0", "Driving", "Ed", "2", "Resting"]
  expect tab.count(css(".tally i")) == 4 and tab.count(css(".tally .today")) == 2
  count_drives(tab)
  expect cells(tab) == ["Ann", "1", "Resting", "Bo", "1", "Resting", "Ed", "2", "Resting"]
  expect tab.texts(css(".list li")) == ["Away at Rovers Driven by Ann and Bo"]
  expect tab.is_disabled("Finish this match")

  tab.click("Start a new season")
  tab.click("Reset the drives")
  expect tab.texts(css(".count")) == ["0", "0", "0"] and tab.count(css(".list li")) == 0
}

test "a driver who takes nobody gets no drive for it" {
  set_time_limit(120s)
  tab = open_tab("/")
  tab.click("Move Dev's seat out")
  tab.click("Have them drive")
  expect totals(tab) == ["40/40", "9", "1,871", "£202.85"]
  tab.click("Season")
  expect row(tab, "Dev") == ["Dev", "1", "Driving, with no passengers"]
  count_drives(tab)
  expect row(tab, "Dev")[1] == "1" and row(tab, "Wendy")[1] == "3"
  expect tab.is_visible("Driven by Bill, Carol, Gita, Gordon, Owen, Priya, Stu and Wendy")
}

fn rorys_times(tab: BrowserTab) -> List<Text> {
  open_form(tab, "Rory")
  fields: List<Str> = ["Can't set off before", "Earliest", "Latest"]
  times = fields.map(field => tab.value(field))
  tab.click("Cancel")
  times
}

test "a supporter's own times last into the next match, and the next season" {
  set_time_limit(120s)
  tab = open_tab("/")
  count_drives(tab)
  expect rorys_times(tab) == ["12:30", "17:45", "18:30"]
  tab.click("Start a new season")
  tab.click("Reset the drives")
  expect rorys_times(tab) == ["12:30", "17:45", "18:30"]
}

test "two neighbors take turns" {
  tab = open_club(planned_club([driver(1, "Ann", 100), driver(2, "Bo", 200)]))
  for expected in ["Bo's car", "Ann's car", "Bo's car"] {
    count_drives(tab)
    replan(tab)
    expect drivers(tab) == [expected]
  }
}

test "the next match starts with no message copied" {
  tab = open_small_club()
  tab.click("Copy message for Ann's car")
  count_drives(tab)
  replan(tab)
  expect drivers(tab).has("Ann's car") and tab.count(css(".car .badge, .reminder")) == 0
}

test "a question that was left open doesn't finish the next match as well" {
  first = open_small_club()
  second = open_tab("/")
  first.click("Season")
  first.click("Finish this match")
  count_drives(second)
  replan(second)
  first.click("Count the drives")
  expect first.texts(css(".count")) == ["1", "1", "2"] and drivers(second).size == 2
  expect first.is_visible("Another tab has moved on to a different match, so nothing was counted.")
}

test "Supporters and Season tell someone who's away from someone who isn't coming" {
  tab = open_small_club()
  set_field(tab, "Ed", "Trips", "Away until further notice")
  tab.click("Supporters")
  tab.type("Trips for Bo", "Not coming")
  tab.reload()
  tab.click("Supporters")
  expect tab.value("Trips for Bo") == "absent" and tab.value("Trips for Ed") == "away"
  expect tab.count(css("td .badge", text: "Needs a ride")) == 1 and totals(tab)[0] == "3/4"
  tab.click("Season")
  expect cells(tab)[3..] == ["Bo", "0", "Not coming", "Ed", "2", "Away until further notice"]
}

test "someone who misses one match has a seat for the next" {
  set_time_limit(120s)
  tab = open_tab("/")
  drop_out(tab, "Stu")
  replan(tab)
  expect totals(tab)[0] == "39/39" and absentees(tab) == ["Not coming: Stu"]
  count_drives(tab)
  expect row(tab, "Stu") == ["Stu", "1", "Resting"]
  tab.click("Supporters")
  tab.type("Find a supporter", "Stu")
  wait(1s)
  expect tab.value("Trips for Stu") == "both"
  replan(tab)
  expect totals(tab)[0] == "40/40" and absentees(tab).is_empty()
}

test "a child who misses one match has a seat for the next" {
  tab = open_small_club()
  open_form(tab, "Cy")
  tab.click("Coming")
  tab.click("Save")
  expect totals(tab)[0] == "5/5"
  count_drives(tab)
  replan(tab)
  expect totals(tab)[0] == "6/6" and tab.has_text(css(".cars"), "Cy with Kit")
}

test "someone who's away stays away, while a child who stayed home comes next time" {
  set_time_limit(120s)
  tab = open_tab("/")
  set_field(tab, "Aisha", "Trips", "Away until further notice")
  open_form(tab, "Nadia")
  tab.click(css(".child:has([aria-label='Name of child 2']) [type=checkbox]"))
  tab.click("Save")
  replan(tab)
  expect totals(tab)[0] == "37/37"
  expect absentees(tab) == ["Not coming: Leila", "Away until further notice: Aisha"]
  expect tab.has_text(css(".reminder"), "Aisha isn't coming, so there's no seat for Zara.")

  count_drives(tab)
  replan(tab)
  expect totals(tab)[0] == "38/38" and absentees(tab) == ["Away until further notice: Aisha"]
  expect tab.count(css(".passenger", text: "Nadia with Sami and Leila")) == 2

  tab.click("Season")
  tab.click("Start a new season")
  tab.click("Reset the drives")
  tab.click("Cars")
  expect absentees(tab) == ["Away until further notice: Aisha"]
}

// The page saved this before anyone could be marked as away.
const older_file =
  `{"name":"","currency":"pound","places":[],"match_id":0,"fixture":{"opponent":"Rovers",`
    + `"kickoff":900,"minutes_early":60,"match_minutes":120,"road_out":{"x":1000,"y":300},`
    + `"road_km":70,"road_minutes":60,"map_km":30},"fans":[{"id":1,"name":"Ann",`
    + `"home":{"x":100,"y":300},"address":"","travel":"both","leaving":{"earliest":0,"latest":60},`
    + `"children":[],"car":{"seats":3,"detour_km":10,"cents_per_100_km":1000,"is_offered":true},`
    + `"drives":0},{"id":2,"name":"Stu","home":{"x":300,"y":300},"address":"","travel":"absent",`
    + `"leaving":{"earliest":0,"latest":60},"children":[],"drives":0}],"past":[],"is_planned":true,`
    + `"bookings":[{"fan":1,"out":1,"home":1}],"notes":[{"driver":1,"number":1,"is_pinned":false}]}`

test "in an older file, someone who isn't coming misses just that match" {
  tab = open_tab("/")
  open_file(tab, older_file)
  tab.click("Supporters")
  expect tab.value("Trips for Stu") == "absent" and totals(tab)[0] == "1/1"
  count_drives(tab)
  tab.click("Supporters")
  expect tab.value("Trips for Stu") == "both" and totals(tab)[0] == "0/2"
}

test "Finish this match says who'll be coming next time, and Undo puts it all back" {
  var fans = small_fans()
  fans[2].children[0].is_coming = false
  (fans[3].travel, fans[4].travel) = (:absent, :away)
  tab = open_club(planned_club(fans))
  before = tab.stored(:local, "club")
  tab.click("Season")
  tab.click("Finish this match")
  expect tab.has_text(
    css("dialog"),
    "everyone who isn't away until further notice is marked as coming both ways, with all their children.",
  )
  tab.click("Count the drives")
  tab.click("Save")
  expect totals(tab)[0] == "0/5"
  tab.click("Undo")
  expect totals(tab)[0] == "3/3" and tab.stored(:local, "club") == before
}
