// A slow model that tries every plan that a club's pins allow, and the measures to compare them by.
// It uses none of the code in planner/.
import ./club { Club }
import ./fan { Fan, FanId, Leg }
import ./plan { Booking, Plan }

// Someone's place in a pinned car. It's either taken, or being kept for them.
pub data Pin { fan: FanId, leg: Leg, driver: FanId, is_taken: Bool }

pub fn pins_of(club: Club) -> List<Pin> {
  plan = club.plan()
  var pins = List<Pin>()
  for car in plan.cars.filter(it => club.note(it.driver.id).is_pinned) {
    for leg in Leg.all {
      for fan in car.aboard(leg) + club.kept_for(plan, car.driver.id, leg) {
        pins.push(Pin { fan: fan.id, leg, driver: car.driver.id, is_taken: plan.is_seated(fan.id) })
      }
    }
  }

  pins
}

pub fn is_only_kept(pins: [Pin], id: FanId) -> Bool {
  pins.any(pin => pin.fan == id and not pin.is_taken)
}

// Those who drive in this plan, though a place was being kept for them.
pub fn asked_to_drive(pins: [Pin], plan: Plan) -> List<FanId> {
  plan.cars.map(car => car.driver.id).filter(id => is_only_kept(pins, id))
}

// A place that was being kept is either taken up or still kept, unless its owner now drives.
pub fn expect_places_to_last(club: Club, replanned: Club) {
  (pins, after) = (pins_of(club), replanned.plan())
  lasting = pins
    .filter(pin => not asked_to_drive(pins, after).has(pin.fan))
    .map(pin => Pin { ..pin, is_taken: pin.is_taken or after.is_seated(pin.fan) })
  expect Set.of(pins_of(replanned)) == Set.of(lasting)
}

fn may_ride(pins: [Pin], fan: Fan, leg: Leg, car: FanId) -> Bool {
  if not fan.wants(leg) { return true }
  match pins.first_where(pin => pin.fan == fan.id and pin.leg == leg) {
    some(pin) => pin.driver == car
    none => not pins.any(pin => pin.driver == car)
  }
}

fn with_booking(take plan: Plan, pins: [Pin], fan: Fan, out: FanId, home: FanId) -> List<Plan> {
  is_allowed = if out == fan.id and is_only_kept(pins, fan.id) {
    true
  } else {
    may_ride(pins, fan, :out, out) and may_ride(pins, fan, :home, home)
  }

  if not is_allowed { return [] }
  plan.book(fan, Booking { fan: fan.id, out, home }) catch _ { return [] }
  [plan]
}

// It tries every set of drivers, and every seat for everyone else.
pub fn allowed_plans(club: Club) -> List<Plan> {
  pins = pins_of(club)
  coming = club.fans.filter(fan => fan.is_coming())
  var plans: List<Plan> = [Plan(club.fixture)]
  for fan in coming {
    plans = plans.flat_map(plan => [plan] + with_booking(plan, pins, fan, fan.id, fan.id))
  }

  for fan in coming {
    plans = plans.flat_map(plan => {
      drivers = plan.cars.map(car => car.driver.id)
      choices = drivers
        .flat_map(out => drivers.map(home => (out, home)))
        .filter(((out, home)) => fan.travel == :both or out == home)
      [plan] + choices.flat_map(((out, home)) => with_booking(plan, pins, fan, out, home))
    })
  }

  plans.filter(plan => pins.all(pin => not pin.is_taken or plan.is_seated(pin.fan)))
}

pub fn people_left(club: Club, plan: Plan) -> Int {
  club.fans.filter(fan => fan.is_coming() and not plan.is_seated(fan.id)).sum(fan => fan.heads())
}

// A car counts as five earlier drives.
pub fn turns(club: Club, plan: Plan) -> Int {
  able = club.fans.filter(
    fan => not with_booking(Plan(club.fixture), [], fan, fan.id, fan.id).is_empty()
      and fan.is_coming()
  )
  fewest = able.map(fan => fan.drives).min() else 0
  plan.cars.sum(car => 5 + car.driver.drives - fewest)
}
