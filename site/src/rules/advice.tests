import ./helpers { driver, leaving_within, planned_club, walker, with_children }

const ann = driver(1, "Ann", 500, seats: 2)
const bo = walker(2, "Bo", 600)

fn why(club: Club, fan: Fan) -> Text { why_waiting(club, club.plan(), fan) }

fn why_last(fans: [Fan]) -> Text { why(planned_club(fans), fans[fans.size - 1]) }

expect why_last([bo]) == "No ride out: nobody else is offering a car."

expect why_last([Fan { ..ann, travel: :out_only }, bo])
  == "No ride home: nobody else is offering a car."

expect why_last([ann, with_children(bo, ["Kit"])]) == "No ride out: no car has 2 spare seats."

expect why_last([ann, leaving_within(bo, 90, 120)])
  == "No ride home: no driver with room can leave at 18:30–19:00."

expect why_last([ann, Fan { ..bo, ready_at: 13 * 60 }]).contains("still arrive on time")

expect why_last([ann, driver(3, "Cy", 0, seats: 1), walker(2, "Bo", 0)])
  .contains("too long a detour")

expect why_last([ann, bo, walker(3, "Cy", 600, y: 400)]).contains("taken up by others")

test "a pin that's in the way is named" {
  var club = planned_club([ann])
  club.set_pinned(ann.id, true)
  club.save_fan(bo)
  club.replan()
  expect why(club, bo) == "No ride out: Ann's car has room, but it's pinned."
  club.set_pinned(ann.id, false)
  expect why(club, bo) == "There's room for them now, so replan."
}
