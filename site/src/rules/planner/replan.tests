// Compares a replan, after pins and a cancellation, with every plan that the pins allow. It uses
// none of the planner's code.
import random
import ../carpool { Carpool }
import ../club { Club }
import ../fan { Car, Child, Fan, FanId, Leg }
import ../helpers {
  after_a_cancellation, driver, planned_club, random_fans, seating, walker, with_a_carful_waiting,
  with_drivers_waiting,
}
import ../plan { Booking, Plan }
import ../ride { Ride }

// Someone's place in a pinned car. It's either taken, or being kept for them.
pub data Pin { fan: FanId, leg: Leg, driver: FanId, is_taken: Bool }

pub fn pins_of(club: Club) -> List<Pin> {
  plan = club.plan()
  var pins = List<Pin>()
  for car in plan.cars.filter(it => club.note(it.driver.id).is_pinned) {
    for leg in Leg.all {
      for fan in car.aboard(leg) + club.kept_for(plan, car.driver.id, leg) {
        pins.push(Pin { fan: fan.id, leg, driver: car.driver.id, is_taken: plan.is_seated(fan.id) })
      }
    }
  }

  pins
}

fn is_only_kept(pins: [Pin], id: FanId) -> Bool {
  pins.any(pin => pin.fan == id and not pin.is_taken)
}

// Those who drive in this plan, though a place was being kept for them.
pub fn asked_to_drive(pins: [Pin], plan: Plan) -> List<FanId> {
  plan.cars.map(car => car.driver.id).filter(id => is_only_kept(pins, id))
}

// A place that was being kept is either taken up or still kept, unless its owner now drives.
pub fn expect_places_to_last(club: Club, replanned: Club) {
  (pins, after) = (pins_of(club), replanned.plan())
  lasting = pins
    .filter(pin => not asked_to_drive(pins, after).has(pin.fan))
    .map(pin => Pin { ..pin, is_taken: pin.is_taken or after.is_seated(pin.fan) })
  expect Set.of(pins_of(replanned)) == Set.of(lasting)
}

fn may_ride(pins: [Pin], fan: Fan, leg: Leg, car: FanId) -> Bool {
  if not fan.wants(leg) { return true }
  match pins.first_where(pin => pin.fan == fan.id and pin.leg == leg) {
    some(pin) => pin.driver == car
    none => not pins.any(pin => pin.driver == car)
  }
}

fn with_booking(take plan: Plan, pins: [Pin], fan: Fan, out: FanId, home: FanId) -> List<Plan> {
  is_allowed = if out == fan.id and is_only_kept(pins, fan.id) {
    true
  } else {
    may_ride(pins, fan, :out, out) and may_ride(pins, fan, :home, home)
  }

  if not is_allowed { return [] }
  plan.book(fan, Booking { fan: fan.id, out, home }) catch _ { return [] }
  [plan]
}

pub fn allowed_plans(club: Club) -> List<Plan> {
  pins = pins_of(club)
  coming = club.fans.filter(fan => fan.is_coming())
  var plans: List<Plan> = [Plan(club.fixture)]
  for fan in coming {
    plans = plans.flat_map(plan => [plan] + with_booking(plan, pins, fan, fan.id, fan.id))
  }

  for fan in coming {
    plans = plans.flat_map(plan => {
      drivers = plan.cars.map(car => car.driver.id)
      choices = drivers
        .flat_map(out => drivers.map(home => (out, home)))
        .filter(((out, home)) => fan.travel == :both or out == home)
      [plan] + choices.flat_map(((out, home)) => with_booking(plan, pins, fan, out, home))
    })
  }

  plans.filter(plan => pins.all(pin => not pin.is_taken or plan.is_seated(pin.fan)))
}

// The people who are left, then the kept places that give way, and then the adults who are left
// though they had a seat before the replan.
fn shortfall(club: Club, pins: [Pin], before: Plan, plan: Plan) -> (Int, Int, Int) {
  left = club.fans.filter(fan => fan.is_coming() and not plan.is_seated(fan.id))
  (
    left.sum(fan => fan.heads()),
    asked_to_drive(pins, plan).size,
    left.count(fan => before.is_seated(fan.id)),
  )
}

// A car counts as five earlier drives.
pub fn turns(club: Club, plan: Plan) -> Int {
  able = club.fans.filter(
    fan => not with_booking(Plan(club.fixture), [], fan, fan.id, fan.id).is_empty()
      and fan.is_coming()
  )
  fewest = able.map(fan => fan.drives).min() else 0
  plan.cars.sum(car => 5 + car.driver.drives - fewest)
}

fn expect_the_best_replan(club: Club) {
  var replanned = copy club
  replanned.replan()
  (pins, before, after) = (pins_of(club), club.plan(), replanned.plan())
  allowed = allowed_plans(club)
  expect allowed.any(
    plan => club.fans.all(fan => plan.booking_of(fan.id) == after.booking_of(fan.id))
  )

  (least, fairest) = allowed
      .map(plan => (shortfall(club, pins, before, plan), turns(club, plan)))
      .min()
    else panic("the present plan is allowed")
  expect shortfall(club, pins, before, after) == least

  // An earlier drive is priced at 40 km, so on this wide map a much shorter route can outweigh one.
  expect turns(club, after) <= fairest + 1
  expect_places_to_last(club, replanned)
}

test "a replan after a cancellation seats as many as the pins allow, with turns about as fair" (
  seed: u32,
) {
  set_time_limit(120s)
  expect_the_best_replan(after_a_cancellation(seed))
}

test "so does one in which places are being kept" {
  set_time_limit(120s)
  clubs = List
    .filled_by(250, seed => after_a_cancellation(seed))
    .filter(club => pins_of(club).any(pin => not pin.is_taken))
  expect clubs.size >= 20
  for club in clubs { expect_the_best_replan(club) }
}

test "so does one in which several whose places are being kept could drive" {
  set_time_limit(120s)
  var asked = List<Int>()
  for seed in 0..200 {
    var club = with_drivers_waiting(seed)
    expect_the_best_replan(club)
    pins = pins_of(club)
    could_drive = club.fans.any(fan => is_only_kept(pins, fan.id) and fan.offered_car() is not none)
    club.replan()
    if could_drive { asked.push(asked_to_drive(pins, club.plan()).size) }
  }

  expect [0, 1, 2].all(size => asked.count(it => it == size) >= 3)
}

// Each of these edits may leave a car with less room.
fn tightened(club: Club, car: Carpool) -> List<Club> {
  id = car.driver.id
  var clubs = List.filled(4, club)
  own = car.driver.car else panic("a driver has a car")
  clubs[0].change_fan(id, fan => fan.car = Car { ..own, seats: max(own.seats - 1, 1) })
  clubs[1].change_fan(id, fan => fan.car = Car { ..own, detour_km: own.detour_km / 2 })
  clubs[2].add_child(id, Child { name: "Kit" })
  clubs[3].save_fan(Fan { ..car.driver, id: FanId(99), car: none, children: [] })
  clubs[3].reseat(Booking { fan: FanId(99), out: id, home: id }) catch _ {}
  clubs
}

test "whatever is done to a pinned car, all the places that it keeps can be taken up together" {
  set_time_limit(120s)
  var trips_keeping_several = 0
  clubs = List.filled_by(300, seed => after_a_cancellation(seed))
    + List.filled_by(60, seed => with_a_carful_waiting(seed))
  for club in clubs {
    for edited in club.plan().cars.flat_map(car => tightened(club, car)) {
      plan = edited.plan()
      for ride in plan.cars.flat_map(car => Leg.all.filter_map(leg => car.ride(leg))) {
        kept = edited.kept_for(plan, ride.driver().id, ride.leg)
        expect Ride.of(edited.fixture, ride.leg, ride.fans + kept) succeeds
        if kept.size > 1 { trips_keeping_several += 1 }
      }
    }
  }

  expect trips_keeping_several >= 10
}

test "in a club of forty with most cars pinned, a cancellation is mended round them" {
  set_time_limit(120s)
  var rng = random.new(each(0..12))
  var club = planned_club(random_fans(edit rng, 40))
  for car in club.plan().cars { club.set_pinned(car.driver.id, rng.chance(0.7)) }
  quitter = rng.choice(club.plan().cars) else panic("someone of forty can drive")
  club.change_fan(quitter.driver.id, fan => fan.withdraw_car())
  var replanned = copy club
  replanned.replan()
  expect_places_to_last(club, replanned)
  (pins, before, after) = (pins_of(club), club.plan(), replanned.plan())
  expect shortfall(club, pins, before, after) <= shortfall(club, pins, before, before)
}

test "nobody loses their seat to a newcomer who merely lives nearer the way" {
  var club = planned_club([driver(1, "Ann", 500, seats: 2), walker(2, "Bo", 400)])
  club.save_fan(walker(3, "Cy", 600))
  club.replan()
  expect seating(club.plan()) == ["Ann Bo / Ann Bo"]
}
