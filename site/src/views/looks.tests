// How the page is laid out, on paper and on screens of different widths.
import test_tabs { BoundingBox, BrowserTab, css, open_tab }
import ../page_helpers {
  drivers, drop_out, in_car, open_club, open_cover, open_small_club, to_tell,
}
import ../rules/fan { max_seats }
import ../rules/helpers { driver, planned_club, walker }

with test_tabs

test "a printout has a car's fuel shares, and no zoom buttons" {
  tab = open_small_club()
  expect tab.is_visible("Zoom in") and tab.texts(in_car("Bo", ".shares li")).is_empty()
  tab.set_printing(true)
  expect tab.texts(in_car("Bo", ".shares li")) == ["Bo 1 seat £4.70", "Di 1 seat £4.70"]
  expect not tab.is_visible("Zoom in") and tab.texts(css(".legend li"))[0] == "Trip out"
}

test "whatever the map is doing, a printout has none of its controls, and has every share" {
  set_time_limit(120s)
  tab = open_tab("/")
  tab.click(each("Trip home", "Add supporters", "Zoom in"))
  controls = css(".map-panel :is(button, input, .hint)")
  expect tab.texts(controls).size > 0
  tab.set_printing(true)
  expect tab.texts(controls).size == 0
  for car in drivers(tab) {
    expect tab.texts(css("[aria-label=\"{car}\"] .shares li")).size >= 3
  }
}

// A line of a trip's heading is about 14 pixels high.
fn expect_whole_headings(tab: BrowserTab, name: Str) {
  expect tab.bounding_boxes(in_car(name, "h3")).all(box => box.height < 20.0)
}

test "Bill's seven seats don't break a heading in a narrow card" {
  tab = open_tab("/")
  tab.resize(920, 1000)
  tab.set_printing(true)
  expect_whole_headings(tab, "Bill")
}

test "at any width, the most seats and a long detour fit under whole headings" {
  set_time_limit(120s)
  ann = driver(1, "Ann", 900, seats: max_seats, detour_km: 100)
  tab = open_club(planned_club([ann, walker(2, "Bo", 0)]))
  for width in 320..=1400 by 30 {
    tab.resize(width, 800)
    expect_whole_headings(tab, "Ann")
    expect not tab.overflows_horizontally(css(".leg-title"))
  }
}

fn zoom_buttons(tab: BrowserTab) -> List<BoundingBox> {
  ["Zoom in", "Zoom out", "Show all"].map(label => tab.bounding_box(label))
}

test "on a phone, the zoom buttons don't cover Marek" {
  tab = open_tab("/")
  tab.resize(390, 800)
  marek = tab.bounding_box(css(".name", text: "Marek"))
  expect not zoom_buttons(tab).any(button => button.overlaps(marek))
}

test "since anyone may live anywhere, the zoom buttons keep off the map and what's round it" {
  tab = open_small_club()
  tab.resize(each(320, 390, 800, 1280), 800)
  others = tab.bounding_boxes(css(".zoomable-frame, .rehearsal, .legend li, .desk"))
  expect not zoom_buttons(tab).any(button => others.any(other => button.overlaps(other)))
}

test "Drives so far sits over its numbers, at any width and in any order" {
  tab = open_small_club()
  tab.resize(each(390, 800, 1600), 800)
  tab.click("Season")
  for sorted_by in ["Driver", "Drives so far"] {
    tab.click(sorted_by)
    heading = tab.bounding_box("Drives so far")
    expect tab.bounding_boxes(css(".count")).all(count => (count.x - heading.x).abs() <= 10.0)
  }
}

test "the long name for being away pushes no column off its card" {
  tab = open_tab("/")
  tab.click("Supporters")
  tab.type("Trips for Dev", "Away")
  for (name, width) in [("Supporters", 1440), ("Season", 390)] {
    tab.resize(width, 900)
    tab.click(name)
    expect not tab.overflows_horizontally(css(":has(> table)"))
  }
}

test "Round fuel shares is beside Currency, even on a small phone" {
  tab = open_small_club()
  tab.resize(each(320, 1280), 800)
  tab.click("Club")
  [currency, rounding] = tab.bounding_boxes(css("dialog select")) else panic("there are two")
  expect rounding.y == currency.y and rounding.x > currency.x
  expect not tab.overflows_horizontally(css("dialog"))
}

// Ann has canceled since everyone was told, and Ed could drive.
fn with_people_to_tell() -> BrowserTab {
  tab = open_small_club()
  tab.click("Everyone's been told")
  drop_out(tab, "Ann")
  tab
}

test "who to tell, and Cover, stay off the printout" {
  tab = with_people_to_tell()
  if each(false, true) {
    open_cover(tab)
    expect tab.is_visible("Accept")
  }

  additions = css(".to-tell, .offer, dialog")
  expect tab.texts(additions).size >= 2
  tab.set_printing(true)
  expect tab.texts(additions).is_empty() and drivers(tab) == ["Bo's car"]
}

test "who to tell, and Cover, fit a small phone" {
  tab = with_people_to_tell()
  tab.resize(320, 568)
  expect to_tell(tab).size > 0 and not tab.overflows_horizontally(css("html"))
  open_cover(tab)
  accept = tab.bounding_box("Accept")
  expect not tab.overflows_horizontally(css("dialog")) and accept.y + accept.height <= 568.0
}
