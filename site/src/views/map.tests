import test_tabs { BrowserTab, css, open_tab, wait }
import ../page_helpers { open_club, open_small_club, small_fans, totals, waiting }
import ../rules/club { Piece }
import ../rules/fan { FanId }
import ../rules/helpers { planned_club }
import ../rules/sketch { Place }

with test_tabs

// Points at a spot on the sheet, in the map's own units.
fn point_at(tab: BrowserTab, x: F64, y: F64) { tab.point_at(css("#sheet"), x, y) }

fn pick_up_di(tab: BrowserTab) {
  point_at(tab, 600.0, 300.0)
  tab.pointer_down()
  point_at(tab, 600.0, 400.0)
  point_at(tab, 600.0, 650.0)
  expect spot_of(tab, "Di's home") == "translate(600 650)"
}

fn spot_of(tab: BrowserTab, label: Str) -> Text { tab.attribute(label, "transform") else "" }

test "a click on the map adds someone there, but only when that's been asked for" {
  tab = open_small_club()
  point_at(tab, 250.0, 500.0)
  tab.pointer_down()
  tab.pointer_up()
  expect tab.count(css("dialog")) == 0
  tab.click("Add supporters")
  point_at(tab, 700.0, 100.0)
  tab.pointer_down()
  tab.pointer_up()
  tab.type("Name", "Flo")
  tab.click("Save")
  expect spot_of(tab, "Flo's home") == "translate(700 100)"
}

test "a home that's dragged too far out of the way loses its ride" {
  tab = open_small_club()
  pick_up_di(tab)
  expect tab.attribute(css(".stops"), "points") == "100,300 300,300 400,300 600,650"
  expect totals(tab)[0] == "6/6"
  tab.pointer_up()
  expect waiting(tab) == ["Di"] and tab.count(css("dialog")) == 0
  tab.click("Undo")
  expect spot_of(tab, "Di's home") == "translate(600 300)" and tab.is_disabled("Undo")
  tab.click("Di's home")
  expect tab.value("Name") == "Di"
}

test "Escape calls off a drag" {
  tab = open_small_club()
  pick_up_di(tab)
  tab.press("escape")
  tab.pointer_up()
  expect spot_of(tab, "Di's home") == "translate(600 300)" and tab.is_disabled("Undo")
  expect tab.count(css("dialog")) == 0
}

test "the arrow keys move the road out, as far as the edge" {
  tab = open_small_club()
  tab.press_in("The road out of town", "right")
  expect tab.is_disabled("Undo")
  tab.press("left")
  expect spot_of(tab, "The road out of town") == "translate(990 300)" and totals(tab)[2] == "287"
}

test "a place is named, moved, renamed and removed" {
  tab = open_small_club()
  tab.click("Name a place")
  expect tab.is_disabled("Save")
  tab.type("Village or district", "Upton")
  tab.click("Save")
  tab.press_in("Upton", "up")
  tab.press("enter")
  tab.type("Village or district", "Downton")
  tab.click("Save")
  expect tab.texts(css(".place")) == ["Downton"] and spot_of(tab, "Downton") == "translate(500 340)"
  tab.press_in("Downton", "enter")
  tab.click("Remove")
  expect tab.count(css(".place")) == 0
}

test "a drag on a map that's zoomed in still lands under the pointer" {
  tab = open_small_club()
  tab.click("Zoom in")
  wait(1s)
  point_at(tab, 600.0, 300.0)
  tab.pointer_down()
  point_at(tab, 580.0, 320.0)
  point_at(tab, 550.0, 350.0)
  tab.pointer_up()
  expect spot_of(tab, "Di's home") == "translate(550 350)"
}

test "a finger lifts a home by resting on it, and a touch that's cut short puts it back" {
  tab = open_small_club()
  tab.finger_down(css("#sheet"), 600.0, 300.0)
  wait(1s)
  tab.finger_move(css("#sheet"), 600.0, 500.0)
  expect spot_of(tab, "Di's home") == "translate(600 500)"
  tab.cancel_touch()
  expect spot_of(tab, "Di's home") == "translate(600 300)" and tab.is_disabled("Undo")
}

fn drag(tab: BrowserTab, from: (F64, F64), to: (F64, F64)) {
  point_at(tab, from.0, from.1)
  tab.pointer_down()
  point_at(tab, (from.0 + to.0) / 2.0, (from.1 + to.1) / 2.0)
  point_at(tab, to.0, to.1)
  tab.pointer_up()
}

fn forms(tab: BrowserTab) -> List<Text> { tab.texts(css("dialog h2")) }

test "a short drag only moves Tom's home, and the first click afterward opens his form" {
  set_time_limit(120s)
  tab = open_tab("/")
  drag(tab, (236.0, 338.0), (213.0, 338.0))
  expect spot_of(tab, "Tom's home") == "translate(213 338)" and totals(tab)[0] == "40/40"
  expect forms(tab).is_empty()
  tab.click("Undo")
  expect spot_of(tab, "Tom's home") == "translate(236 338)" and tab.is_disabled("Undo")
  drag(tab, (236.0, 338.0), (213.0, 338.0))
  tab.pointer_down()
  tab.pointer_up()
  expect forms(tab) == ["Tom"]
}

test "a short drag doesn't open a place's name or the road out, even in a new club" {
  set_time_limit(120s)
  tab = open_tab("/")
  drag(tab, (300.0, 252.0), (280.0, 240.0))
  expect spot_of(tab, "Wexcombe") == "translate(280 240)" and forms(tab).is_empty()
  drag(tab, (880.0, 130.0), (860.0, 130.0))
  expect spot_of(tab, "The road out of town") == "translate(860 130)" and forms(tab).is_empty()
  tab.click("Start your own club")
  tab.click("Replace it")
  drag(tab, (940.0, 90.0), (700.0, 300.0))
  expect spot_of(tab, "The road out of town") == "translate(700 300)" and forms(tab).is_empty()
}

type Pointer = mouse | finger

// Presses at the first point, and goes on through the others.
fn trace_path(tab: BrowserTab, pointer: Pointer, y: F64, xs: [F64]) {
  match pointer {
    :mouse => {
      point_at(tab, xs[0], y)
      tab.pointer_down()
      for x in xs[1..] { point_at(tab, x, y) }
    }
    :finger => {
      tab.finger_down(css("#sheet"), xs[0], y)
      if xs.size > 1 { wait(1s) }
      for x in xs[1..] { tab.finger_move(css("#sheet"), x, y) }
    }
  }
}

fn let_go(tab: BrowserTab, pointer: Pointer) {
  if pointer == :mouse { tab.pointer_up() } else { tab.finger_up() }
  wait(1s)
}

// There's a case for each of Piece's, so a new kind doesn't compile until it's tested here.
table label_and_form(piece: Piece) -> (Str, Str) {
  :home(_)  => ("Di's home", "Di")
  :place(_) => ("Upton", "Name a place")
  :road_out => ("The road out of town", "Match details")
}

test "however a piece is dragged, it only moves, and the next click or tap opens it" {
  set_time_limit(120s)
  piece: Piece = each(:home(FanId(4)), :place(0), :road_out)
  (label, form) = label_and_form(piece)
  var club = planned_club(small_fans())
  club.places = [Place { name: "Upton", spot: Spot { x: 100, y: 100 } }]
  club.move_piece(piece, Spot { x: 500, y: 400 })
  tab = open_club(club)
  tab.click(each("Trip out", "Zoom in", "Add supporters"))
  tab.set_frame_rate(4)
  wait(1s)
  for pointer in Pointer.all {
    // These are short, made in one move, long, out and back, and called off. They end where they
    // began.
    paths: List<(List<F64>, Bool)> = [
      ([500.0, 510.0, 520.0], false),
      ([520.0, 550.0], false),
      ([550.0, 600.0, 700.0], false),
      ([700.0, 600.0, 500.0], false),
      ([500.0, 540.0, 500.0], false),
      ([500.0, 540.0, 502.0], true),
    ]
    for (xs, is_called_off) in paths {
      trace_path(tab, pointer, 400.0, xs)
      if is_called_off { tab.press("escape") }
      let_go(tab, pointer)
      end = if is_called_off { xs[0] } else { xs[xs.size - 1] }
      expect forms(tab).is_empty() and spot_of(tab, label) == "translate({end.to_fixed(0)} 400)"
      trace_path(tab, pointer, 400.0, [end])
      let_go(tab, pointer)
      expect forms(tab) == [form]
      tab.click("Cancel")
    }
  }
}

test "a slow tap still opens a home, and so does a shaky click" {
  tab = open_small_club()
  tab.finger_down(css("#sheet"), 604.0, 304.0)
  wait(400ms)
  tab.finger_up()
  expect forms(tab) == ["Di"]
  tab.click("Cancel")
  drag(tab, (600.0, 300.0), (602.0, 300.0))
  expect forms(tab) == ["Di"] and tab.is_disabled("Undo")
}
