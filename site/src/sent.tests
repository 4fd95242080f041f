import test_tabs { BrowserTab, css }
import ./page_helpers { in_car, open_file, open_small_club }

with test_tabs

fn finish_match(tab: BrowserTab) {
  tab.click("Season")
  tab.click("Finish this match")
  tab.click("Count the drives")
  tab.click("Cancel")
  tab.click("Cars")
}

fn confirm_replacing(tab: BrowserTab) {
  if tab.is_visible("Replace it") { tab.click("Replace it") }
}

fn start_empty_club(tab: BrowserTab) {
  tab.click("Club")
  tab.click("Start an empty club")
  confirm_replacing(tab)
}

fn with_both_copied() -> BrowserTab {
  tab = open_small_club()
  tab.click("Copy message for Ann's car")
  tab.click("Copy message for Bo's car")
  tab
}

fn expect_warnings_when_bo_cancels(tab: BrowserTab) {
  tab.click("Bo cancels")
  tab.click("Isn't coming at all")
  expect tab.texts(in_car("Ann", ".badge")) == ["Changed since copied"]
  expect tab.is_visible("I've told everyone in Bo's car")
}

test "a match that was finished by mistake comes back with its copied messages" {
  tab = with_both_copied()
  finish_match(tab)
  tab.click("Undo")
  expect_warnings_when_bo_cancels(tab)
}

test "so does a club that was replaced, whether by Undo or from its file" {
  tab = with_both_copied()
  file = tab.stored(:local, "club") else ""
  start_empty_club(tab)
  expect tab.count(css(".reminder")) == 0
  if each(true, false) { tab.click("Undo") } else { open_file(tab, file) }
  expect_warnings_when_bo_cancels(tab)
}
