// Cover as the organizer sees it, mostly after a cancellation in the sample.
import json
import test_tabs { BrowserTab, css, open_tab, wait }
import ../page_helpers {
  club_file, drivers, drop_out, finish_match, in_car, open_club, open_cover, open_small_club,
  open_told_sample, passengers, replan, saved_club, to_tell, totals, waiting,
}
import ../rules/fan { Fan }
import ../rules/helpers { driver, planned_club, walker, with_children }

with test_tabs

fn outcome(tab: BrowserTab) -> List<Text> { tab.texts(css("dialog :is(.outcome, .new-drivers)")) }

fn would_wait(tab: BrowserTab) -> List<Text> { tab.texts(css("dialog .still-waiting li")) }

fn would_tell(tab: BrowserTab) -> List<Text> { tab.texts(css("dialog .calls h3")) }

fn saved(tab: BrowserTab) -> (Text?, Text?) {
  (tab.stored(:local, "club"), tab.stored(:local, "told"))
}

// Every acceptance has to give just what was shown, word for word.
fn accept(tab: BrowserTab) {
  entries = ".calls :is(h3, dt, dd)"
  shown =
    (tab.texts(css(".outcome strong"))[0], would_wait(tab), tab.texts(css("dialog {entries}")))
  tab.click("Accept")
  expect (totals(tab)[0], waiting(tab), tab.texts(css(entries))) == shown
}

fn expect_dev_to_cover_for_priya(tab: BrowserTab) {
  expect outcome(tab) == ["38/38 would be seated.", "Dev would now drive."]
  expect would_tell(tab) == ["Aisha", "Colin", "Dev", "Wendy"]
  accept(tab)
  expect passengers(tab, "Dev", "out") == ["Colin"]
  expect passengers(tab, "Dev", "home") == ["Aisha with Zara"]
}

test "when Priya cancels, Dev covers, and just four have to be told" {
  set_time_limit(120s)
  tab = open_told_sample()
  drop_out(tab, "Priya")
  expect to_tell(tab) == ["Aisha", "Colin", "Gordon", "Stu"]
  before = saved(tab)
  open_cover(tab)
  expect not tab.is_visible("Change pinned cars too")
  tab.click("Cancel")
  expect saved(tab) == before
  open_cover(tab)
  expect_dev_to_cover_for_priya(tab)
  expect tab.texts(in_car("Wendy", "[data-leg=out] li"))[1..4]
    == ["12:30 Alf", "12:38 Pat", "12:43 Tom home with Gordon"]
  tab.click("Copy note for Aisha")
  expect tab.copied() == """
    Aisha with Zara
    Away at Northgate Rovers, kick-off 15:00

    Out: with Gordon, at your door at 12:50.

    Home: with Dev, leaving the ground at 17:00.
    """
}

test "when Bill cancels, three more drive, and fourteen have to be told" {
  set_time_limit(120s)
  tab = open_told_sample()
  drop_out(tab, "Bill")
  open_cover(tab)
  expect outcome(tab) == ["39/39 would be seated.", "Maureen, Dev and Yusuf would now drive."]
  accept(tab)
  expect totals(tab) == ["39/39", "10", "2,068", "£215.80"]
  expect to_tell(tab).join(" ")
    == "Alf Bea Dev Frank Hugh Maureen Mei Nadia Owen Pat Stu Tom Wendy Yusuf"
}

test "Undo takes back a cover, but not that Dev was told of it" {
  set_time_limit(120s)
  tab = open_told_sample()
  drop_out(tab, "Priya")
  open_cover(tab)
  accept(tab)
  tab.click("Told Dev")
  expect to_tell(open_tab("/")) == ["Aisha", "Colin", "Wendy"]
  tab.click("Undo")
  expect to_tell(tab) == ["Aisha", "Colin", "Dev", "Gordon", "Stu"]
  tab.click("Undo")
  expect to_tell(tab) == ["Dev"]
  finish_match(tab)
  expect to_tell(tab).is_empty()
  tab.click("Undo")
  expect to_tell(tab) == ["Dev"]
}

test "when Gita cancels, Lewis still waits, and is listed only if he was told of a seat" {
  set_time_limit(120s)
  has_record = each(true, false)
  tab = if has_record { open_told_sample() } else { open_tab("/") }
  drop_out(tab, "Gita")
  expect to_tell(tab).is_empty() != has_record
  open_cover(tab)
  expect outcome(tab) == ["37/39 would be seated.", "Maureen would now drive."]
  expect would_wait(tab) == [
    "Lewis with Evie No ride home: it's too long a detour for every driver who could take them.",
  ]
  expect (tab.stored(:local, "told") is not none) == has_record
  accept(tab)

  // Lena's way out is with Gordon only if he expects her. Otherwise he'd be one more to tell.
  out: List<Text> = if has_record { ["Rory", "Siobhan"] } else { ["Lena", "Rory", "Siobhan"] }
  expect passengers(tab, "Maureen", "out") == out
  expect passengers(tab, "Maureen", "home") == ["Lena", "Rory"]
  expect to_tell(tab).filter(it => it != "Lewis") == ["Lena", "Maureen", "Owen", "Rory", "Siobhan"]
  expect to_tell(tab).has("Lewis") == has_record
}

test "when Wendy cancels, everyone is seated by moving others, with the fewest possible to tell" {
  set_time_limit(120s)
  tab = open_told_sample()
  drop_out(tab, "Wendy")
  open_cover(tab)
  accept(tab)
  expect totals(tab)[0] == "39/39" and to_tell(tab).size == 11
}

test "pins bind a cover until the switch is turned on, and the cars stay pinned" {
  set_time_limit(120s)
  tab = open_told_sample()
  for car in drivers(tab) { tab.click("Pin {car}") }
  drop_out(tab, "Priya")
  open_cover(tab)
  tab.click("Change pinned cars too")
  expect tab.is_disabled("Accept")
  tab.click("Cancel")
  open_cover(tab)
  expect not tab.is_checked("Change pinned cars too")
  expect outcome(tab) == ["36/38 would be seated.", "Colin would now drive."]
  expect would_wait(tab) == [
    "Aisha with Zara No ride home: Maureen could drive them, but has a place in Owen's pinned car.",
  ]
  expect would_tell(tab) == ["Aisha", "Colin", "Gordon", "Stu"]
  tab.click("Change pinned cars too")
  wait(100ms)
  expect_dev_to_cover_for_priya(tab)
  expect tab.count(css(".car.pinned")) == 7 and not tab.texts(css(".pinned h2")).has("Dev's car")
}

fn add_supporter(tab: BrowserTab, fan: Fan) {
  var club = saved_club(tab)
  club.save_fan(fan)
  tab.store(:local, "club", json.encode(club))
}

test "a cover leaves Bo with Ann, where a replan wouldn't" {
  tab = open_club(planned_club([driver(1, "Ann", 500, seats: 3), walker(2, "Bo", 500)]))
  tab.click("Everyone's been told")
  add_supporter(tab, with_children(walker(3, "Cy", 500), ["Kit"]))
  open_cover(tab)
  expect outcome(tab) == ["Cover can seat nobody more."] and not tab.is_visible("Accept")
  tab.click("Close")
  replan(tab)
  expect passengers(tab, "Ann", "out") == ["Cy with Kit"]
  tab.click("Undo")
  add_supporter(tab, driver(4, "Di", 500, seats: 5))
  open_cover(tab)
  accept(tab)
  expect to_tell(tab) == ["Cy", "Di"]
  expect passengers(tab, "Ann", "out") == ["Bo"] and passengers(tab, "Di", "out") == ["Cy with Kit"]
  replan(tab)
  expect drivers(tab) == ["Di's car"]
}

test "Cover is offered only while there are cars and someone's waiting" {
  tab = open_small_club()
  expect not tab.is_visible("Cover")
  drop_out(tab, "Ann")
  expect tab.is_visible("Cover")
  drop_out(tab, "Bo")
  expect waiting(tab).size == 3 and not tab.is_visible("Cover")
}

type Interruption = pin | tell_one | tell_everyone | cover

test "a cover can't be accepted once another tab has changed the club, or what was told" {
  interruption = each(Interruption.all)
  first = open_small_club()
  if interruption == :tell_one { first.click("Everyone's been told") }
  drop_out(first, "Ann")
  second = open_tab("/")
  open_cover(first)
  expect not first.is_disabled("Accept")
  match interruption {
    :pin => second.click("Pin Bo's car")
    :tell_one => second.click("Told Cy")
    :tell_everyone => second.click("Everyone's been told")
    :cover => {
      open_cover(second)
      accept(second)
    }
  }

  what = if interruption is :pin | :cover { "The club" } else { "What was told" }
  expect first.is_disabled("Accept")
  expect first.texts(css("dialog .alert"))
    == ["{what} has changed in another tab, so this can't be saved. Cancel, and look again."]
}

test "a cover can't be accepted if another tab saved during its search, unheard by this one" {
  tab = open_small_club()
  drop_out(tab, "Ann")
  tab.click("Cover")
  theirs = club_file(tab).replace("3 Mill Lane", "The Station")
  tab.store(:local, "club", theirs, is_heard: false)
  wait(100ms)
  expect tab.is_disabled("Accept") and tab.has_text(css("dialog .alert"), "Cancel, and look again.")
}
