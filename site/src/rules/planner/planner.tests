import ../fan { Leg }
import ../helpers {
  driver, leaving_within, random_fans, seating, test_fixture, walker, with_children,
}

fn planned(fans: [Fan], bookings: [Booking] = [], pinned: [FanId] = []) -> Plan {
  Plan.from_bookings(test_fixture, fans, propose(test_fixture, fans, bookings, pinned))
}

fn bookings_of(plan: Plan, fans: [Fan]) -> List<Booking> {
  fans.filter(fan => plan.is_seated(fan.id)).map(fan => plan.booking_of(fan.id))
}

const ann = driver(1, "Ann", 100)
const bo = driver(2, "Bo", 200)
const cy = walker(3, "Cy", 400)

test "with nobody, or no cars, the plan is empty" {
  expect planned([]).cars.is_empty() and planned([cy]).cars.is_empty()
}

test "whoever has driven less drives, even with a longer detour" {
  expect seating(planned([ann, bo, cy])) == ["Ann Bo Cy / Ann Bo Cy"]
  expect seating(planned([Fan { ..ann, drives: 1 }, bo, cy])) == ["Bo Ann Cy / Bo Ann Cy"]
}

test "a driver who has done their share still drives if it gets someone there" {
  family = with_children(cy, ["Kit", "Lou", "Max"])
  veteran = Fan { ..driver(2, "Bo", 200, seats: 6), drives: 999 }
  expect seating(planned([ann, veteran, family])) == ["Bo Ann Cy / Bo Ann Cy"]
}

test "the two legs are planned separately" {
  early = Fan { ..leaving_within(bo, 120, 180), travel: :home_only }
  expect seating(planned([ann, early, leaving_within(cy, 150, 200)])).sorted()
    == [" / Bo Cy", "Ann Cy / Ann"]
}

test "someone with no way home isn't taken" {
  expect seating(planned([ann, leaving_within(cy, 150, 200)])) == ["Ann / Ann"]
}

test "a pinned car keeps its driver, and takes nobody new" {
  fans = [Fan { ..ann, drives: 9 }, bo, cy]
  bookings = bookings_of(planned([ann, cy]), fans)
  expect seating(planned(fans, bookings: bookings, pinned: [ann.id]))
    == ["Ann Cy / Ann Cy", "Bo / Bo"]
  expect seating(planned(fans, bookings: bookings)) == ["Bo Ann Cy / Bo Ann Cy"]
}

test "every booking that's proposed is accepted, and pinned cars stay as they are" (seed: u32) {
  set_time_limit(120s)
  var rng = random.new(seed)
  fans = random_fans(edit rng, 8)
  before = planned(fans[..6])
  pinned = before.cars.filter(_ => rng.chance(0.5))
  proposed =
    propose(test_fixture, fans, bookings_of(before, fans), pinned.map(car => car.driver.id))
  after = Plan.from_bookings(test_fixture, fans, proposed)
  expect bookings_of(after, fans) == proposed
  expect pinned.all(car => after.cars.has(car))
}

// How many people are left, and then how many cars go, with five extra drives counting as a car.
fn score(plan: Plan, fans: [Fan]) -> (Int, Int) {
  left = fans.filter(fan => fan.is_coming() and not plan.is_seated(fan.id))
  able =
    fans.filter(fan => not Plan.from_bookings(test_fixture, [fan], [own_car(fan)]).cars.is_empty())
  fewest = able.map(fan => fan.drives).min() else 0
  (left.sum(fan => fan.heads()), plan.cars.sum(car => 5 + car.driver.drives - fewest))
}

fn own_car(fan: Fan) -> Booking { Booking { fan: fan.id, out: fan.id, home: fan.id } }

// Tries every set of drivers, and every seat for everyone else.
fn best_score(fans: [Fan]) -> (Int, Int) {
  var plans: List<Plan> = [Plan(test_fixture)]
  for fan in fans {
    plans = plans.flat_map(plan => [plan] + with_booking(plan, fan, own_car(fan)))
  }

  for fan in fans {
    plans = plans.flat_map(plan => [plan] + with_passenger(plan, fan))
  }

  plans.map(plan => score(plan, fans)).min() else panic("there's always the empty plan")
}

fn with_passenger(plan: Plan, fan: Fan) -> List<Plan> {
  if plan.is_seated(fan.id) or not fan.is_coming() { return [] }
  drivers = plan.cars.map(car => car.driver.id)
  drivers.flat_map(out => {
    drivers.flat_map(home => with_booking(plan, fan, Booking { fan: fan.id, out, home }))
  })
}

fn with_booking(take plan: Plan, fan: Fan, booking: Booking) -> List<Plan> {
  plan.book(fan, booking) catch _ { return [] }
  [plan]
}

test "a small club gets as many seated as any plan could, with turns about as fair" (seed: u32) {
  set_time_limit(120s)
  var rng = random.new(seed)
  fans = random_fans(edit rng, 6)
  (left, turns) = score(planned(fans), fans)
  (fewest_left, fairest_turns) = best_score(fans)
  expect left == fewest_left

  // An earlier drive is priced at 40 km, so on this wide map a much shorter route can outweigh one.
  expect turns <= fairest_turns + 1
}

test "a replan after one passenger drops out moves nobody else" {
  fans = List.filled_by(12, id => driver(id, "Fan {id}", 100 + 10 * id))
  before = planned(fans)
  dropout =
    fans.first_where(fan => not before.booking_of(fan.id).is_driving()) else panic("someone rides")
  rest = fans.filter(fan => fan != dropout)
  after = planned(rest, bookings: bookings_of(before, fans))
  expect bookings_of(after, rest) == bookings_of(before, rest)
}

test "two passengers are both seated, though each would rather have the seat that the other needs" {
  fans = [
    leaving_within(walker(0, "Cy", 500, y: 500), 30, 120),
    Fan {
      ..leaving_within(driver(1, "Ann", 0, y: 200, detour_km: 11), 60, 150),
      ready_at: 12 * 60,
    },
    leaving_within(driver(3, "Bo", 300, seats: 2, detour_km: 8), 0, 30),
    leaving_within(walker(4, "Di", 700), 0, 30),
  ]

  expect seating(planned(fans)).sorted() == ["Ann Di / Ann Cy", "Bo Cy / Bo Di"]
}

test "one car takes everyone, though the shortest order would collect someone too soon" {
  fans = [
    walker(0, "Cy", 700),
    Fan { ..driver(1, "Bo", 100, y: 500, detour_km: 1), drives: 2 },
    driver(2, "Ann", 200, y: 200, seats: 6, detour_km: 23),
    walker(4, "Di", 100, y: 400),
    Fan { ..walker(5, "Ed", 200, y: 100), ready_at: 11 * 60 + 45 },
  ]

  expect seating(planned(fans)) == ["Ann Bo Di Ed Cy / Ann Ed Di Bo Cy"]
}
