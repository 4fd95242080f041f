import json
import test_tabs { BrowserTab, css, open_tab }
import ./page_helpers { open_club, open_form, open_small_club, small_fans, stops }
import ./rules/helpers { planned_club }
import ./rules/plan { Booking }

with test_tabs

fn move_kickoff(tab: BrowserTab) {
  tab.click("Match details")
  tab.type("Kick-off", "14:00")
  tab.click("Save")
}

test "match details that were left open don't put back a kick-off that another tab has moved" {
  first = open_small_club()
  second = open_tab("/")
  first.click("Match details")
  move_kickoff(second)
  first.type("Opponent", "United")
  first.click("Save")
  expect second.is_visible("Arrive 13:00 · Kick-off 14:00 · Full time 16:00")
  expect first.has_text(css("dialog .alert"), "Cancel, and look again.")
}

test "a supporter's form that was left open doesn't keep them at the ground for an extra hour" {
  first = open_small_club()
  second = open_tab("/")
  open_form(first, "Ed")
  move_kickoff(second)
  first.type("Pickup address", "The Green")
  first.click("Save")
  expect stops(second, "Ann", "home")[0] == "16:00 Leave the ground"
  expect first.has_text(css("dialog .alert"), "Cancel, and look again.")
}

// There's a case for each of Editor's, so a new dialog doesn't compile until it's tested here.
fn open_dialog(tab: BrowserTab, dialog: Editor) {
  match dialog {
    :fan(fan) => open_form(tab, fan.name)
    :seats(fan) => tab.click("Move {fan.name}'s seat home")
    :place(place) => tab.press_in(place?.name else "", "enter")
    :match_details => tab.click("Match details")
    :club_settings => tab.click("Club")
    :cover => panic("it has no fields, so cover_dialog.tests tries it with two tabs")
  }
}

fn change_a_field(tab: BrowserTab, dialog: Editor) {
  match dialog {
    :fan(_) => tab.type("Pickup address", "The Green")
    :seats(_) => tab.type("Car home", "Ed's car")
    :place(_) => tab.type("Village or district", "Downton")
    :match_details => tab.type("Kick-off", "14:00")
    :club_settings => tab.type("Width of the map, km", "25")
    :cover => {}
  }
}

const upton = Place { name: "Upton", spot: sketch.middle }
const cy = small_fans()[2]
const dialogs: List<Editor> = [:fan(cy), :seats(cy), :place(upton), :match_details, :club_settings]

test "saving an untouched dialog changes nothing, whatever another tab has saved meanwhile" {
  set_time_limit(120s)
  (left_open, used) = (dialogs[each(0..dialogs.size)], dialogs[each(0..dialogs.size)])
  var club = planned_club(small_fans())
  club.places = [upton]
  club.reseat(Booking { fan: FanId(5), out: FanId(5), home: FanId(5) })
  first = open_club(club)
  second = open_tab("/")
  open_dialog(first, left_open)
  open_dialog(second, used)
  change_a_field(second, used)
  second.click("Save")
  saved = second.stored(:local, "club")
  expect saved != json.encode(club)
  first.click("Save")
  expect first.stored(:local, "club") == saved
}
