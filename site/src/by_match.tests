// What was copied and what was told both follow their match, however it's left and got back.
import json
import random
import test_tabs { BrowserTab, css, open_tab }
import ./page_helpers {
  confirm_replacing, finish_match, in_car, nobody_to_tell, nothing_recorded, open_club, open_file,
  replan, saved_club, small_fans, start_empty_club, to_tell, withdraw_car,
}
import ./rules/club { Club }
import ./rules/helpers { planned_club }
import ./rules/message
import ./rules/plan { Plan }
import ./rules/told_model { expected_calls }

with test_tabs

fn save_to_file(tab: BrowserTab) -> Text {
  tab.click("Club")
  tab.click("Save to a file")
  tab.click("Cancel")
  tab.downloads().last()?.text() else panic("it was just saved")
}

fn send_round_ashby(tab: BrowserTab) {
  finish_match(tab, next_opponent: "Ashby")
  replan(tab)
  tab.click("Copy message for Dev's car")
  tab.click("Everyone's been told")
}

fn press_three_times(tab: BrowserTab, button: Str) {
  for _ in 0..3 { tab.click(button) }
}

test "a match that follows one that was brought back doesn't get another match's records" {
  set_time_limit(120s)
  tab = open_tab("/")
  file = save_to_file(tab)
  send_round_ashby(tab)
  if each(true, false) {
    open_file(tab, file)
    tab.click("Replace it")
  } else {
    press_three_times(tab, "Undo")
  }

  finish_match(tab, next_opponent: "Crewe")
  expect to_tell(tab).is_empty() and tab.count(css(".reminder")) == 0
  replan(tab)
  expect tab.is_visible(nothing_recorded) and tab.count(css(".car .badge")) == 0
}

test "a match keeps its own records, when Redo or its file brings it back" {
  set_time_limit(120s)
  tab = open_tab("/")
  send_round_ashby(tab)
  press_three_times(tab, "Undo")
  press_three_times(tab, "Redo")
  expect tab.texts(in_car("Dev", ".badge")) == ["Copied"] and tab.is_visible(nobody_to_tell)
  file = save_to_file(tab)
  press_three_times(tab, "Undo")
  finish_match(tab)
  open_file(tab, file)
  tab.click("Replace it")
  expect tab.texts(in_car("Dev", ".badge")) == ["Copied"] and tab.is_visible(nobody_to_tell)
}

type Step = send | tell | cancel | plan | finish | empty | save | open | undo | redo

// What was copied, by driver, and the plan that everyone was told of.
data Known { copied: Map<Text, Text> = Map(), told: Plan? = none }

fn expect_true_records(tab: BrowserTab, club: Club, known: Known) {
  plan = club.plan()
  for car in plan.cars {
    marks: List<Text> = match known.copied.get(car.driver.name) {
      none => []
      some(text) if text == message.for_car(club, plan, car) => ["Copied"]
      some(_) => ["Changed since copied"]
    }

    expect tab.texts(in_car(car.driver.name, ".badge")) == marks
  }

  expect tab.count(css(".reminder"))
    == known.copied.count((name, _) => not plan.cars.any(car => car.driver.name == name))
  expect to_tell(tab) == (known.told.map(told => expected_calls(told, plan, club.fans)) else [])
  expect tab.is_visible(nothing_recorded) == (known.told is none and not club.fans.is_empty())
}

// The test numbers the matches for itself, and follows them through Undo, Redo and the file.
test "however a match is left and got back, the page knows just what was copied and told for it" {
  set_time_limit(120s)
  var rng = random.new(each(0..6))
  var club = planned_club(small_fans())
  tab = open_club(club)
  var matches: List<Known> = [Known {}]
  var current = 0, undos = List<Int>(), redos = List<Int>(), file = (json.encode(club), 0)
  for _ in 0..60 {
    (step, before) = (Step.all[rng.below(Step.all.size)], current)
    match (step, rng.choice(club.plan().cars)?.driver.name) {
      (:send, some(name)) => {
        tab.click("Copy message for {name}'s car")
        matches[current].copied[name] = tab.copied() else ""
      }
      (:tell, _) if not club.fans.is_empty() => {
        tab.click("Everyone's been told")
        if tab.is_visible("Yes, everyone") { tab.click("Yes, everyone") }
        matches[current].told = club.plan()
      }
      (:cancel, some(name)) => withdraw_car(tab, name)
      (:finish, some(_)) | (:empty, _) => {
        if step == :finish { finish_match(tab) } else { start_empty_club(tab) }
        current = matches.size
        matches.push(Known {})
      }
      (:save, some(_)) => file = (json.encode(club), current)
      (:open, _) => {
        open_file(tab, file.0)
        confirm_replacing(tab)
        current = file.1
      }
      (:undo, _) => {
        tab.press("ctrl+z")
        current = undos.pop() else continue
        redos.push(before)
      }
      (:redo, _) => {
        tab.press("ctrl+shift+z")
        current = redos.pop() else continue
        undos.push(before)
      }
      else => if not club.fans.is_empty() { replan(tab) }
    }

    saved = saved_club(tab)
    if saved != club and step is not :undo | :redo {
      undos.push(before)
      redos.clear()
    }

    club = saved
    expect_true_records(tab, club, matches[current])
  }
}

test "a match that an earlier version counted on to keeps its records, and the next has none" {
  var club = planned_club(small_fans())
  first = json.encode(club)
  club.finish_match(MatchId(1))
  club.replan()
  tab = open_club(club)
  tab.click("Copy message for Bo's car")
  tab.click("Everyone's been told")
  open_file(tab, first)
  confirm_replacing(tab)
  finish_match(tab)
  expect tab.is_visible(nothing_recorded) and tab.count(css(".reminder")) == 0
  open_file(tab, json.encode(club))
  confirm_replacing(tab)
  expect tab.texts(css(".car .badge")) == ["Copied"] and tab.is_visible(nobody_to_tell)
}
