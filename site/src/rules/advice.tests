import ./fan { FanId }
import ./helpers {
  after_a_cancellation, driver, leaving_within, planned_club, walker, with_children,
  with_drivers_waiting,
}
import ./plan { Booking }
import ./summary { Summary }

const ann = driver(1, "Ann", 500, seats: 2)
const bo = walker(2, "Bo", 600)

fn why(club: Club, fan: Fan) -> Text { why_waiting(club, club.plan(), fan) }

fn why_last(fans: [Fan]) -> Text { why(planned_club(fans), fans[fans.size - 1]) }

expect why_last([bo]) == "No ride out: nobody else is offering a car."

expect why_last([Fan { ..ann, travel: :out_only }, bo])
  == "No ride home: nobody else is offering a car."

expect why_last([ann, with_children(bo, ["Kit"])]) == "No ride out: no car has 2 spare seats."

expect why_last([ann, leaving_within(bo, 90, 120)])
  == "No ride home: no driver with room can leave at 18:30–19:00."

expect why_last([ann, Fan { ..bo, ready_at: 13 * 60 }]).contains("still arrive on time")

expect why_last([ann, driver(3, "Cy", 0, seats: 1), walker(2, "Bo", 0)])
  .contains("too long a detour")

expect why_last([ann, bo, walker(3, "Cy", 600, y: 400)]).contains("taken up by others")

test "a pin that's in the way is named" {
  var club = planned_club([ann])
  club.set_pinned(ann.id, true)
  club.save_fan(bo)
  club.replan()
  expect why(club, bo) == "No ride out: Ann's car has room, but it's pinned."
  club.set_pinned(ann.id, false)
  expect why(club, bo) == "There's room for them now, so replan."
}

test "a car that's left at home because its driver is in a pinned one isn't called taken" {
  cy = Fan { ..driver(3, "Cy", 500), drives: 1 }
  var club = planned_club([ann, cy])
  club.set_pinned(ann.id, true)
  club.save_fan(bo)
  club.replan()
  expect why(club, bo) == "No ride out: Cy could drive them, but has a place in Ann's pinned car."
}

test "a place that's only being kept isn't blamed for keeping a car at home" {
  di = Fan { ..leaving_within(driver(2, "Di", 600), 120, 180), drives: 1 }
  ed = Fan { ..leaving_within(driver(3, "Ed", 200), 120, 180), travel: :home_only }
  var club = planned_club([ann, di, ed])
  club.set_pinned(ann.id, true)
  club.remove_fan(ed.id)
  jo = Fan { ..leaving_within(walker(4, "Jo", 700), 120, 180), travel: :home_only }
  club.save_fan(jo)
  expect why(club, di) == "They could drive themselves, so replan."
  expect why(club, jo) == "There's room for them now, so replan."
}

test "a car isn't called taken when its driver can't get to the match in time" {
  expect why_last([Fan { ..ann, ready_at: 13 * 60 }, Fan { ..bo, travel: :home_only }])
    == "No ride home: no car could wait until everyone's ready and still arrive on time."
}

// The plan after the organizer has had this adult drive, or none if they can't.
fn with_driving(club: Club, id: FanId) -> Plan? {
  var changed = copy club
  changed.reseat(Booking { fan: id, out: id, home: id }) catch _ { return none }
  changed.plan()
}

// The drivers with whom a fan could be put by hand, whether they're driving yet or not.
fn drivers_with_room(club: Club, leg: Leg, fan: Fan) -> List<Fan> {
  club.fans.filter(other => {
    car = with_driving(club, other.id)?.car_with(leg, other.id) else return false
    _ = car.with_fan(leg, fan) catch _ { return false }
    true
  })
}

fn expect_a_true_reason(club: Club, fan: Fan) {
  reason = why(club, fan)
  blames_a_pin = reason.contains("pinned")
  if blames_a_pin {
    expect club.fans.any(it => club.note(it.id).is_pinned and reason.contains("{it.name}'s"))
  }

  could_drive = with_driving(club, fan.id) is not none
  expect reason.starts_with("They could drive") == could_drive
  if could_drive { return }
  leg = Leg.all.first_where(it => reason.starts_with("No ride {it.name}")) else {
    expect Leg.all.all(it => not fan.wants(it) or not drivers_with_room(club, it, fan).is_empty())
    return
  }

  // Nobody is told that there's no room when there is, or sent to unpin a car for nothing.
  with_room = drivers_with_room(club, leg, fan)
  expect fan.wants(leg) and blames_a_pin == not with_room.is_empty()
  if blames_a_pin { expect with_room.any(it => reason.contains(": {it.name}")) }
  if reason.contains("could drive them") {
    expect with_room.all(it => club.plan().is_seated(it.id))
  }

  if reason.contains("taken up by others") {
    expect club.plan().cars.any(car => car.aboard(leg).size > 1)
  }
}

fn true_reasons(club: Club) -> List<Text> {
  Summary.of(club, club.plan()).waiting.map(fan => {
    expect_a_true_reason(club, fan)
    why(club, fan)
  })
}

fn people_seated(club: Club) -> Int { Summary.of(club, club.plan()).people_seated }

test "whoever is waiting is given a reason that moves by hand, and a replan, bear out" {
  set_time_limit(120s)
  var reasons = List<Text>()
  clubs = List.filled_by(400, seed => after_a_cancellation(seed))
    + List.filled_by(100, seed => with_drivers_waiting(seed))
  for club in clubs {
    var replanned = copy club
    replanned.replan()
    (before, after) = (true_reasons(club), true_reasons(replanned))
    if before.any(reason => reason.ends_with("so replan.")) {
      expect people_seated(replanned) > people_seated(club)
    }

    expect not after.any(reason => reason.ends_with("so replan."))
    reasons += before + after
  }

  for kind in ["They could drive", "could drive them,", "but it's pinned", "taken up by others"] {
    expect reasons.any(reason => reason.contains(kind))
  }
}
