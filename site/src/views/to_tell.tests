import test_tabs { BrowserTab, css, open_tab }
import ../page_helpers {
  drop_out, finish_match, open_form, open_small_club, open_told_sample, replan, set_field, stops,
  to_tell,
}

with test_tabs

fn entries(tab: BrowserTab) -> List<Text> { tab.texts(css(".to-tell :is(h3, dt, dd)")) }

fn with_bo_canceled() -> BrowserTab {
  tab = open_small_club()
  tab.click("Everyone's been told")
  drop_out(tab, "Bo")
  tab
}

test "nobody is listed until there's a record, and copying a message makes none" {
  tab = open_small_club()
  tab.click("Copy message for Ann's car")
  drop_out(tab, "Bo")
  expect to_tell(tab).is_empty() and tab.stored(:local, "told") is none
}

test "each entry under To tell says what that adult was told, and what's so now" {
  expect entries(with_bo_canceled()) == [
    "Ann",
    "Out",
    "Was Driving at 12:07, taking Ed, Cy (with Kit) and Di",
    "Now Driving at 12:09, taking Ed and Cy (with Kit)",
    "Home",
    "Still Driving, leaving at 17:00, taking Ed and Cy (with Kit)",
    "Di",
    "Out",
    "Was Ann's car at 12:38",
    "Now No seat",
    "Home",
    "Was Bo's car, leaving at 19:30",
    "Now No seat",
  ]
}

test "To tell doesn't call a trip that someone has given up a lost seat" {
  tab = open_small_club()
  tab.click("Everyone's been told")
  tab.click("Supporters")
  tab.type("Trips for Cy", "Out only")
  tab.click("Cars")
  expect entries(tab)[6..] == [
    "Cy",
    "Out",
    "Still Ann's car at 12:26, with Kit",
    "Home",
    "Was Ann's car, leaving at 17:00, with Kit",
    "Now Not making this trip",
  ]
}

test "Told records one adult, which outlasts Undo, a reload and a match finished by mistake" {
  tab = with_bo_canceled()
  tab.click("Told Di")
  expect to_tell(tab) == ["Ann"]
  tab.click("Undo")
  expect to_tell(tab) == ["Di"]
  finish_match(tab)
  expect to_tell(tab).is_empty()
  tab.click("Undo")
  tab.reload()
  expect to_tell(tab) == ["Di"]
}

test "a double click on Told doesn't record the next person too" {
  tab = with_bo_canceled()
  tab.double_click("Told Ann")
  expect to_tell(tab) == ["Di"]
}

test "Everyone's been told asks first if anyone's listed" {
  tab = with_bo_canceled()
  tab.click("Everyone's been told")
  tab.click("Cancel")
  expect to_tell(tab) == ["Ann", "Di"]
  tab.click("Everyone's been told")
  tab.click("Yes, everyone")
  expect to_tell(tab).is_empty()

  // With Di back in the car, Cy and Ed are collected two minutes sooner than they've just heard.
  tab.click("Undo")
  expect to_tell(tab) == ["Ann", "Bo", "Cy", "Di", "Ed"]
}

test "Everyone's been told doesn't record a change that another tab made while it was asking" {
  first = with_bo_canceled()
  second = open_tab("/")
  first.click("Everyone's been told")
  drop_out(second, "Ann")
  first.click("Yes, everyone")
  expect to_tell(first) == ["Cy", "Di", "Ed"] and first.screen().contains("nothing was recorded")
}

test "two tabs can each tell someone" {
  first = with_bo_canceled()
  second = open_tab("/")
  first.click("Told Ann")
  expect to_tell(second) == ["Di"]
  second.click("Told Di")
  expect to_tell(first).is_empty()
}

test "after a cancellation in the sample, a replan's changes are listed" {
  set_time_limit(120s)
  tab = open_told_sample()
  (driver, listed) = each(("Gita", 19), ("Wendy", 23))
  drop_out(tab, driver)
  replan(tab)
  expect to_tell(tab).size == listed
}

fn arrive_early(tab: BrowserTab, minutes: Int) -> List<Text> {
  tab.click("Match details")
  tab.type("Minutes to arrive early", "{minutes}")
  tab.click("Save")
  to_tell(tab)
}

test "small delays add up from what was told, and a child's absence is news to two" {
  set_time_limit(120s)
  tab = open_told_sample()
  expect arrive_early(tab, 40).is_empty() and arrive_early(tab, 35).is_empty()
  for minutes in [34, 46] {
    listed = arrive_early(tab, minutes)
    expect listed.size == 33 and not listed.has("Tilly")
  }

  expect arrive_early(tab, 45).is_empty()
  open_form(tab, "Nadia")
  tab.click(css(`.child:has([aria-label="Name of child 2"]) [type=checkbox]`))
  tab.click("Save")
  expect to_tell(tab) == ["Bill", "Nadia"]
}

test "a note is for one person, and copying it records nothing" {
  tab = with_bo_canceled()
  tab.click("Copy note for Di")
  expect tab.copied()
    == "Di\nAway at Rovers, kick-off 15:00\n\nOut: no seat yet.\n\nHome: no seat yet."
  expect to_tell(tab) == ["Ann", "Di"] and tab.count(css(".car .badge")) == 0
}

fn changes(tab: BrowserTab) -> List<Text> {
  tab.texts(css(".to-tell :is(h3, .address, .was, .now)"))
}

test "Lena's new address lists both of her drivers, who each see the old one and the new" {
  set_time_limit(120s)
  tab = open_told_sample()
  set_field(tab, "Lena", "Pickup address", "The Market Cross")
  moved: List<Text> = ["Pickup address for Lena", "Was Outside the library", "Now The Market Cross"]
  expect changes(tab) == ["Gita"] + moved + ["Gordon"] + moved
  tab.click("Told Gordon")
  set_field(tab, "Lena", "Pickup address", "Outside the library")
  expect changes(tab)
    == ["Gordon", "Pickup address for Lena", "Was The Market Cross", "Now Outside the library"]
  set_field(tab, "Bill", "Pickup address", "The Mill")
  expect to_tell(tab) == ["Gordon"]
}

test "an address that's filled in or cleared counts, and is shown once for both trips" {
  tab = open_small_club()
  tab.click("Everyone's been told")
  tab.reload()
  set_field(tab, "Ed", "Pickup address", "The Green")
  set_field(tab, "Cy", "Pickup address", "")
  expect entries(tab) == [
    "Ann",
    "Out",
    "Still Driving at 12:07, taking Ed, Cy (with Kit) and Di",
    "Home",
    "Still Driving, leaving at 17:00, taking Ed and Cy (with Kit)",
    "Pickup address for Ed",
    "Was No address",
    "Now The Green",
    "Pickup address for Cy",
    "Was 3 Mill Lane",
    "Now No address",
  ]
}

test "a record from before addresses were kept lists nobody for one, until they're told again" {
  tab = open_small_club()
  tab.click("Everyone's been told")
  old_record = (tab.stored(:local, "told") else "")
    .replace(`,"address":""`, "")
    .replace(`,"address":"3 Mill Lane"`, "")
  expect old_record.contains("Kit") and not old_record.contains("address")
  tab.store(:local, "told", old_record)
  tab.reload()
  set_field(tab, "Cy", "Pickup address", "The Green")
  expect to_tell(tab).is_empty()
  drop_out(tab, "Bo")
  expect to_tell(tab) == ["Ann", "Di"] and tab.count(css(".to-tell .address")) == 0
  tab.click("Told Ann")
  set_field(tab, "Cy", "Pickup address", "The Cross")
  expect changes(tab)[..4] == ["Ann", "Pickup address for Cy", "Was The Green", "Now The Cross"]
}

// Makes the record one from before pickup times were kept.
fn forget_pickup_times(tab: BrowserTab) {
  parts = (tab.stored(:local, "told") else "").split_text(`,"pickup":`).list()
  expect parts.size > 1
  rest = parts[1..].map(part => "\}{part.cut('}').1 else ""}")
  tab.store(:local, "told", parts[0] + rest.join(""))
  tab.reload()
  expect tab.screen().contains("There's nobody to tell.")
}

fn pickups(tab: BrowserTab) -> List<Text> {
  tab.texts(css(".to-tell :is(h3, .pickup, .pickup + dd, .pickup + dd + dd)"))
}

fn move_rosa_south(tab: BrowserTab) {
  for _ in 0..10 { tab.press_in("Rosa's home", "down") }
}

test "when Rosa moves south, Carol is listed too, and sees the pickup that's now earlier" {
  set_time_limit(120s)
  tab = open_told_sample()
  move_rosa_south(tab)
  expect to_tell(tab) == ["Carol", "Rosa"]
  expect pickups(tab) == ["Carol", "Pickup time for Rosa", "Was 13:01", "Now 12:50", "Rosa"]
  tab.click("Told Carol")
  tab.reload()
  expect to_tell(tab) == ["Rosa"]
}

test "a record from before pickup times were kept lists nobody for one, until they're told again" {
  set_time_limit(120s)
  tab = open_told_sample()
  forget_pickup_times(tab)
  move_rosa_south(tab)
  expect to_tell(tab) == ["Rosa"]
  tab.click("Everyone's been told")
  tab.click("Yes, everyone")
  for _ in 0..10 { tab.press_in("Rosa's home", "up") }
  expect to_tell(tab).has("Carol") and tab.is_visible("Pickup time for Hugh")
}

test "a driver who'd leave the ground without Pat is listed, even by an older record" {
  set_time_limit(120s)
  tab = open_told_sample()
  if each(false, true) { forget_pickup_times(tab) }
  set_field(tab, "Pat", "Earliest", "17:10")
  expect changes(tab) == [
    "Wendy",
    "Was Driving, leaving at 17:00, taking Alf, Pat, Dev and Yusuf",
    "Now Driving, leaving at 17:10, taking Alf, Pat, Dev and Yusuf",
  ]
  tab.click("Told Wendy")
  expect to_tell(tab).is_empty()
}

test "a driver's own later time lists nobody, since their passengers will only wait" {
  set_time_limit(120s)
  tab = open_told_sample()
  set_field(tab, "Wendy", "Earliest", "17:10")
  expect stops(tab, "Wendy", "home")[0] == "17:10 Leave the ground" and to_tell(tab).is_empty()
}

test "a driver who'd call before Lena is ready is listed, and sees that pickup" {
  set_time_limit(120s)
  tab = open_told_sample()
  expect arrive_early(tab, 40).is_empty()
  expect stops(tab, "Gordon", "out").any(stop => stop.starts_with("12:45 Lena"))
  set_field(tab, "Lena", "Can't set off before", "12:40")
  expect to_tell(tab).is_empty()
  set_field(tab, "Lena", "Can't set off before", "12:43")
  expect pickups(tab) == ["Gordon", "Pickup time for Lena", "Was 12:40", "Now 12:45"]
}

test "a kick-off that's ten minutes later lists every driver, and nobody else" {
  set_time_limit(120s)
  tab = open_told_sample()
  tab.click("Match details")
  tab.type("Kick-off", "15:10")
  tab.click("Save")
  expect to_tell(tab) == ["Bill", "Carol", "Gita", "Gordon", "Owen", "Priya", "Stu", "Wendy"]
}
