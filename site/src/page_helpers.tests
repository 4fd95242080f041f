// The steps and questions that the page tests share, and a small club whose figures are easy to
// work out by hand.
import json
import test_tabs { BrowserTab, css, open_tab, wait }
import ./rules/club { Club }
import ./rules/fan { Fan }
import ./rules/helpers { driver, leaving_within, planned_club, walker, with_children }

// They live along one road, where 100 units are 3 km, and take 5 minutes plus 2 for a stop.
//
// Ann takes Cy, Kit and Di out. She won't wait for Di, who comes home with Bo, who's at the ground
// already. Ed could drive too, but has driven more than Ann, and so rides with her.
pub fn small_fans() -> List<Fan> {
  [
    driver(1, "Ann", 100, seats: 5),
    Fan { ..leaving_within(driver(2, "Bo", 200, seats: 2), 120, 180), travel: :home_only },
    Fan { ..with_children(walker(3, "Cy", 400), ["Kit"]), address: "3 Mill Lane" },
    leaving_within(walker(4, "Di", 600), 150, 180),
    Fan { ..driver(5, "Ed", 300), drives: 2 },
  ]
}

pub fn open_club(club: Club) -> BrowserTab {
  tab = open_tab("/")
  tab.store(:local, "club", json.encode(club))
  tab.reload()
  tab
}

pub fn open_small_club() -> BrowserTab { open_club(planned_club(small_fans())) }

// The club as the browser has it stored, which is also what its file would hold.
pub fn club_file(tab: BrowserTab) -> Text { tab.stored(:local, "club") else "" }

pub fn saved_club(tab: BrowserTab) -> Club { json.decode<Club>(club_file(tab)) }

pub fn open_file(tab: BrowserTab, contents: Str) {
  tab.add_file("club.json", "application/json", contents.bytes)
  tab.click("Club")
  tab.type(css("input[type=file]"), "club.json")
}

pub fn confirm_replacing(tab: BrowserTab) {
  if tab.is_visible("Replace it") { tab.click("Replace it") }
}

pub fn start_empty_club(tab: BrowserTab) {
  tab.click("Club")
  tab.click("Start an empty club")
  confirm_replacing(tab)
}

// How many are seated, the cars, the kilometers and the fuel.
pub fn totals(tab: BrowserTab) -> List<Text> { tab.texts(css(".scoreboard dd")) }

pub fn in_car(driver: Str, selector: Str) -> Text {
  css("[aria-label=\"{driver}'s car\"] {selector}")
}

pub fn stops(tab: BrowserTab, driver: Str, leg: Str) -> List<Text> {
  tab.texts(in_car(driver, "[data-leg={leg}] li"))
}

pub fn passengers(tab: BrowserTab, name: Str, leg: Str) -> List<Text> {
  tab.texts(in_car(name, "[data-leg={leg}] .passenger")).sorted()
}

pub fn open_form(tab: BrowserTab, name: Str) { tab.press_in("{name}'s home", "enter") }

// Changes one field of a supporter's form, and saves it.
pub fn set_field(tab: BrowserTab, name: Str, field: Str, text: Str) {
  open_form(tab, name)
  tab.type(field, text)
  tab.click("Save")
}

pub fn replan(tab: BrowserTab) {
  tab.click(css("#replan"))
  wait(100ms)
}

pub fn open_cover(tab: BrowserTab) {
  tab.click("Cover")
  wait(100ms)
}

pub fn drop_out(tab: BrowserTab, driver: Str) {
  tab.click("{driver} cancels")
  tab.click("Isn't coming at all")
}

pub fn withdraw_car(tab: BrowserTab, driver: Str) {
  tab.click("{driver} cancels")
  tab.click("Can't drive, but needs a ride")
}

pub fn drivers(tab: BrowserTab) -> List<Text> { tab.texts(css(".car h2")) }

pub fn absentees(tab: BrowserTab) -> List<Text> { tab.texts(css(".absentees")) }

pub fn waiting(tab: BrowserTab) -> List<Text> { tab.texts(css("section.waiting li")) }

pub fn finish_match(tab: BrowserTab, next_opponent: Str? = none) {
  tab.click("Season")
  tab.click("Finish this match")
  tab.click("Count the drives")
  if next_opponent is some(name) {
    tab.type("Opponent", name)
    tab.click("Save")
  } else {
    tab.click("Cancel")
  }

  tab.click("Cars")
}

pub const nothing_recorded =
  "Once the messages have gone, record it here to see who to tell of a change."

pub const nobody_to_tell =
  "There's nobody to tell. Anyone whose arrangements change is listed here."

pub fn to_tell(tab: BrowserTab) -> List<Text> { tab.texts(css(".to-tell h3")) }

pub fn open_told_sample() -> BrowserTab {
  tab = open_tab("/")
  tab.click("Everyone's been told")
  tab
}
