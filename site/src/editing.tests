import test_tabs { BrowserTab, css, open_tab }
import ./page_helpers { open_small_club, stops }

with test_tabs

fn move_kickoff(tab: BrowserTab) {
  tab.click("Match details")
  tab.type("Kick-off", "14:00")
  tab.click("Save")
}

test "match details that were left open don't put back a kick-off that another tab has moved" {
  first = open_small_club()
  second = open_tab("/")
  first.click("Match details")
  move_kickoff(second)
  first.type("Opponent", "United")
  first.click("Save")
  expect second.is_visible("Arrive 13:00 · Kick-off 14:00 · Full time 16:00")
  expect first.has_text(css("dialog .alert"), "Cancel, and look again.")
}

test "a supporter's form that was left open doesn't keep them at the ground for an extra hour" {
  first = open_small_club()
  second = open_tab("/")
  first.press_in("Ed's home", "enter")
  move_kickoff(second)
  first.type("Pickup address", "The Green")
  first.click("Save")
  expect stops(second, "Ann", "home")[0] == "16:00 Leave the ground"
  expect first.has_text(css("dialog .alert"), "Cancel, and look again.")
}
