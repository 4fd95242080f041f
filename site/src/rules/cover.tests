// Compares a cover with every plan that the pins allow. It uses none of the search's code.
import random
import ./every_plan {
  allowed_plans, asked_to_drive, expect_places_to_last, people_left, pins_of, turns,
}
import ./fan { FanId, Leaving }
import ./fixture { Fixture }
import ./helpers {
  after_a_cancellation, delay_a_little, driver, planned_club, random_fans, seating, walker,
  with_children, with_drivers_waiting,
}
import ./plan { Plan }
import ./told_model { expected_calls }

fn takes_nothing_away(club: Club, before: Plan, plan: Plan) -> Bool {
  club.fans.all(fan => plan.is_seated(fan.id) or not before.is_seated(fan.id))
    and before.cars.all(car => plan.booking_of(car.driver.id).is_driving())
}

// The people who are left, the kept places that give way, the adults to tell, and then the turns.
fn score(club: Club, told: Plan, plan: Plan) -> (Int, Int, Int, Int) {
  (
    people_left(club, plan),
    asked_to_drive(pins_of(club), plan).size,
    expected_calls(told, plan, club.fans).size,
    turns(club, plan),
  )
}

// Returns whether there was a change to offer.
fn expect_the_best_cover(told: Club, club: Club, changes_pinned_cars: Bool) -> Bool {
  cover = Cover(club, Told.all_of(told.plan(), told.fans), changes_pinned_cars)
  (known, before, after) = (told.plan(), club.plan(), cover.proposal.after.plan())
  var bound = copy club
  if changes_pinned_cars {
    for car in before.cars { bound.set_pinned(car.driver.id, false) }
  }

  allowed = allowed_plans(bound).filter(plan => takes_nothing_away(club, before, plan))
  best =
    allowed.map(plan => score(bound, known, plan)).min() else panic("the present plan is allowed")
  expect cover.is_a_change() == (best.0 < score(bound, known, before).0)
  expect not cover.preview().waiting.any(it => it.reason.ends_with("so replan."))
  if not cover.is_a_change() { return false }
  expect allowed.any(
    plan => club.fans.all(fan => plan.booking_of(fan.id) == after.booking_of(fan.id))
  )
  found = score(bound, known, after)
  expect (found.0, found.1, found.2) == (best.0, best.1, best.2)

  // An earlier drive is priced at 40 km, so on this wide map a much shorter route can outweigh one.
  expect found.3 <= best.3 + 1
  expect cover.preview().calls.map(call => call.fan.name) == expected_calls(known, after, club.fans)
  expect club.fans.all(
    fan => cover.proposal.after.note(fan.id).is_pinned == club.note(fan.id).is_pinned
  )
  if not changes_pinned_cars { expect_places_to_last(club, cover.proposal.after) }
  true
}

// Everyone's been told, and then a driver cancels. Sometimes other news hasn't gone round either.
fn told_and_canceled(seed: Int) -> (Club, Club) {
  var rng = random.new(seed)
  var fans = random_fans(edit rng, 7)
  for edit fan in fans {
    fan.leaving = Leaving { ..fan.leaving, latest: fan.leaving.latest + 30 }
    if edit fan.car is some(car) { car.detour_km += 10 }
  }

  told = planned_club(fans)
  var club = copy told
  for car in club.plan().cars { club.set_pinned(car.driver.id, rng.chance(0.3)) }
  quitter = rng.choice(club.plan().cars) else return (told, club)
  club.change_fan(quitter.driver.id, fan => fan.withdraw_car())
  if rng.chance(0.3) {
    club.set_fixture(Fixture { ..club.fixture, minutes_early: 53 })
  }

  if rng.chance(0.3) {
    club.save_fan(driver(7, "Gus", rng.below(9) * 100, detour_km: 30))
  }

  if rng.chance(0.3) {
    club.change_fan(FanId(rng.below(7)), fan => fan.address = "The Green")
  }

  if rng.chance(0.3) { delay_a_little(edit club, edit rng) }
  (told, club)
}

test "in a small club, a cover seats as many and lists as few as any plan could" (
  seed: u32,
  changes_pinned_cars: Bool,
) {
  set_time_limit(120s)
  (told, club) = told_and_canceled(seed)
  _ = expect_the_best_cover(told, club, changes_pinned_cars)
}

test "where places are being kept, a cover is as good as any plan, and often has a change to offer" {
  set_time_limit(120s)
  changes_pinned_cars = each(false, true)
  clubs = List.filled_by(60, seed => with_drivers_waiting(seed))
    + List.filled_by(60, seed => after_a_cancellation(seed))
  expect clubs.count(club => expect_the_best_cover(club, club, changes_pinned_cars)) >= 30
}

test "nobody loses their seat to a bigger family, or their drive to a bigger car" {
  told = planned_club([driver(1, "Ann", 500, seats: 3), walker(2, "Bo", 500)])
  var club = copy told
  club.save_fan(with_children(walker(3, "Cy", 500), ["Kit"]))
  expect not expect_the_best_cover(told, club, false)
  club.save_fan(driver(4, "Di", 500, seats: 5))
  expect seating(Cover(club, none, false).proposal.after.plan())
    == ["Ann Bo / Ann Bo", "Di Cy / Di Cy"]
}

test "a pin that was lifted for the search isn't blamed for anyone's wait" {
  var club = planned_club([
    Fan { ..driver(1, "Ann", 500), travel: :out_only },
    Fan { ..driver(2, "Bo", 500, seats: 2), travel: :home_only },
    walker(3, "Cy", 500),
  ])
  club.set_pinned(club.fans[0].id, true)
  club.save_fan(walker(4, "Di", 500))
  expect Cover(club, none, false).preview().waiting.map(it => it.reason)
    == ["No ride out: Ann's car has room, but it's pinned."]
  expect Cover(club, none, true).preview().waiting.map(it => it.reason)
    == ["No ride home: the cars that could take them are taken up by others."]
}
