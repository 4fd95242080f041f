import ./helpers { driver, leaving_within, planned_club, walker, with_children }

const ann = driver(1, "Ann", 500, seats: 2)
const bo = walker(2, "Bo", 600)

fn why(club: Club, fan: Fan) -> Text { why_waiting(club, club.plan(), fan) }

fn why_last(fans: [Fan]) -> Text { why(planned_club(fans), fans[fans.size - 1]) }

expect why_last([bo]) == "No ride out: nobody else is offering a car."

expect why_last([Fan { ..ann, travel: :out_only }, bo])
  == "No ride home: nobody else is offering a car."

expect why_last([ann, with_children(bo, ["Kit"])]) == "No ride out: no car has 2 spare seats."

expect why_last([ann, leaving_within(bo, 90, 120)])
  == "No ride home: no driver with room can leave at 18:30–19:00."

expect why_last([ann, Fan { ..bo, ready_at: 13 * 60 }]).contains("still arrive on time")

expect why_last([ann, driver(3, "Cy", 0, seats: 1), walker(2, "Bo", 0)])
  .contains("too long a detour")

expect why_last([ann, bo, walker(3, "Cy", 600, y: 400)]).contains("taken up by others")

test "a pin that's in the way is named" {
  var club = planned_club([ann])
  club.set_pinned(ann.id, true)
  club.save_fan(bo)
  club.replan()
  expect why(club, bo) == "No ride out: Ann's car has room, but it's pinned."
  club.set_pinned(ann.id, false)
  expect why(club, bo) == "There's room for them now, so replan."
}

test "a car that's left at home because its driver is in a pinned one isn't called taken" {
  cy = Fan { ..driver(3, "Cy", 500), drives: 1 }
  var club = planned_club([ann, cy])
  club.set_pinned(ann.id, true)
  club.save_fan(bo)
  club.replan()
  expect why(club, bo) == "No ride out: Cy could drive them, but has a place in Ann's pinned car."
}

test "someone who could drive is told that it's their kept place that stops them" {
  di = Fan { ..leaving_within(driver(2, "Di", 600), 120, 180), drives: 1 }
  ed = Fan { ..leaving_within(driver(3, "Ed", 200), 120, 180), travel: :home_only }
  var club = planned_club([ann, di, ed])
  club.set_pinned(ann.id, true)
  club.remove_fan(ed.id)
  club.replan()
  expect why(club, di) == "They could drive, but Ann's pinned car is keeping a place for them."
}

test "a car isn't called taken when its driver can't get to the match in time" {
  expect why_last([Fan { ..ann, ready_at: 13 * 60 }, Fan { ..bo, travel: :home_only }])
    == "No ride home: no car could wait until everyone's ready and still arrive on time."
}
