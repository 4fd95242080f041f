// Compares a replan, after pins and a cancellation, with every plan that the pins allow. It uses
// none of the planner's code.
import random
import ../carpool { Carpool }
import ../club { Club }
import ../every_plan {
  Pin, allowed_plans, asked_to_drive, expect_places_to_last, is_only_kept, people_left, pins_of,
  turns,
}
import ../fan { Car, Child, Fan, FanId, Leg }
import ../helpers {
  after_a_cancellation, driver, planned_club, random_fans, seating, walker, with_a_carful_waiting,
  with_drivers_waiting,
}
import ../plan { Booking, Plan }
import ../ride { Ride }

// The people who are left, then the kept places that give way, and then the adults who are left
// though they had a seat before the replan.
fn shortfall(club: Club, pins: [Pin], before: Plan, plan: Plan) -> (Int, Int, Int) {
  unseated = club.fans.count(fan => before.is_seated(fan.id) and not plan.is_seated(fan.id))
  (people_left(club, plan), asked_to_drive(pins, plan).size, unseated)
}

fn expect_the_best_replan(club: Club) {
  var replanned = copy club
  replanned.replan()
  (pins, before, after) = (pins_of(club), club.plan(), replanned.plan())
  allowed = allowed_plans(club)
  expect allowed.any(
    plan => club.fans.all(fan => plan.booking_of(fan.id) == after.booking_of(fan.id))
  )

  (least, fairest) = allowed
      .map(plan => (shortfall(club, pins, before, plan), turns(club, plan)))
      .min()
    else panic("the present plan is allowed")
  expect shortfall(club, pins, before, after) == least

  // An earlier drive is priced at 40 km, so on this wide map a much shorter route can outweigh one.
  expect turns(club, after) <= fairest + 1
  expect_places_to_last(club, replanned)
}

test "a replan after a cancellation seats as many as the pins allow, with turns about as fair" (
  seed: u32,
) {
  set_time_limit(120s)
  expect_the_best_replan(after_a_cancellation(seed))
}

test "a replan seats as many as the pins allow when places are being kept" {
  set_time_limit(120s)
  clubs = List
    .filled_by(250, seed => after_a_cancellation(seed))
    .filter(club => pins_of(club).any(pin => not pin.is_taken))
  expect clubs.size >= 20
  for club in clubs { expect_the_best_replan(club) }
}

test "a replan seats as many as the pins allow when several with kept places could drive" {
  set_time_limit(120s)
  var asked = List<Int>()
  for seed in 0..200 {
    var club = with_drivers_waiting(seed)
    expect_the_best_replan(club)
    pins = pins_of(club)
    could_drive = club.fans.any(fan => is_only_kept(pins, fan.id) and fan.offered_car() is not none)
    club.replan()
    if could_drive { asked.push(asked_to_drive(pins, club.plan()).size) }
  }

  expect [0, 1, 2].all(size => asked.count(it => it == size) >= 3)
}

// Each of these edits may leave a car with less room.
fn tightened(club: Club, car: Carpool) -> List<Club> {
  id = car.driver.id
  var clubs = List.filled(4, club)
  own = car.driver.car else panic("a driver has a car")
  clubs[0].change_fan(id, fan => fan.car = Car { ..own, seats: max(own.seats - 1, 1) })
  clubs[1].change_fan(id, fan => fan.car = Car { ..own, detour_km: own.detour_km / 2 })
  clubs[2].add_child(id, Child { name: "Kit" })
  clubs[3].save_fan(Fan { ..car.driver, id: FanId(99), car: none, children: [] })
  clubs[3].reseat(Booking { fan: FanId(99), out: id, home: id }) catch _ {}
  clubs
}

test "whatever is done to a pinned car, all the places that it keeps can be taken up together" {
  set_time_limit(120s)
  var trips_keeping_several = 0
  clubs = List.filled_by(300, seed => after_a_cancellation(seed))
    + List.filled_by(60, seed => with_a_carful_waiting(seed))
  for club in clubs {
    for edited in club.plan().cars.flat_map(car => tightened(club, car)) {
      plan = edited.plan()
      for ride in plan.cars.flat_map(car => Leg.all.filter_map(leg => car.ride(leg))) {
        kept = edited.kept_for(plan, ride.driver().id, ride.leg)
        expect Ride.of(edited.fixture, ride.leg, ride.fans + kept) succeeds
        if kept.size > 1 { trips_keeping_several += 1 }
      }
    }
  }

  expect trips_keeping_several >= 10
}

test "in a club of forty with most cars pinned, a cancellation is mended round them" {
  set_time_limit(120s)
  var rng = random.new(each(0..12))
  var club = planned_club(random_fans(edit rng, 40))
  for car in club.plan().cars { club.set_pinned(car.driver.id, rng.chance(0.7)) }
  quitter = rng.choice(club.plan().cars) else panic("someone of forty can drive")
  club.change_fan(quitter.driver.id, fan => fan.withdraw_car())
  var replanned = copy club
  replanned.replan()
  expect_places_to_last(club, replanned)
  (pins, before, after) = (pins_of(club), club.plan(), replanned.plan())
  expect shortfall(club, pins, before, after) <= shortfall(club, pins, before, before)
}

test "nobody loses their seat to a newcomer who merely lives nearer the way" {
  var club = planned_club([driver(1, "Ann", 500, seats: 2), walker(2, "Bo", 400)])
  club.save_fan(walker(3, "Cy", 600))
  club.replan()
  expect seating(club.plan()) == ["Ann Bo / Ann Bo"]
}
