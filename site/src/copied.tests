import test_tabs { BrowserTab, css }
import ./page_helpers {
  club_file, confirm_replacing, drop_out, finish_match, in_car, open_club, open_file,
  open_small_club, replan, start_empty_club,
}
import ./rules/helpers { driver, planned_club }

with test_tabs

fn with_both_copied() -> BrowserTab {
  tab = open_small_club()
  tab.click("Copy message for Ann's car")
  tab.click("Copy message for Bo's car")
  tab
}

fn expect_warnings_when_bo_cancels(tab: BrowserTab) {
  drop_out(tab, "Bo")
  expect tab.texts(in_car("Ann", ".badge")) == ["Changed since copied"]
  expect tab.is_visible("I've told everyone in Bo's car")
}

test "a match that was finished by mistake comes back with its copied messages" {
  tab = with_both_copied()
  finish_match(tab)
  tab.click("Undo")
  expect_warnings_when_bo_cancels(tab)
}

test "a club that was replaced comes back with its copied messages, by Undo or from its file" {
  tab = with_both_copied()
  file = club_file(tab)
  start_empty_club(tab)
  expect tab.count(css(".reminder")) == 0
  if each(true, false) { tab.click("Undo") } else { open_file(tab, file) }
  expect_warnings_when_bo_cancels(tab)
}

test "messages that were copied before matches had ids are still known" {
  tab = open_small_club()
  club = club_file(tab)
  expect club.contains(`"match_id":0,`)
  tab.store(:local, "club", club.replace(`"match_id":0,`, ""))
  tab.store(:local, "copied", `{"by_driver":[[1,"Ann's car"]]}`)
  tab.reload()
  expect tab.texts(css(".car .badge")) == ["Changed since copied"]
  tab.click("Copy message for Bo's car")
  tab.reload()
  expect tab.texts(css(".car .badge")) == ["Changed since copied", "Copied"]
}

test "the messages of the last thirty matches are kept" {
  set_time_limit(120s)
  tab = open_club(planned_club([driver(1, "Ann", 100)]))
  var files = List<Text>()
  for _ in 0..31 {
    files.push(club_file(tab))
    tab.click("Copy message for Ann's car")
    finish_match(tab)
    replan(tab)
  }

  for (at, marks) in [(0, 0), (1, 1), (30, 1)] {
    open_file(tab, files[at])
    confirm_replacing(tab)
    expect tab.count(css(".car .badge")) == marks
  }
}
