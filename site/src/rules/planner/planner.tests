import ../every_plan { allowed_plans, people_left, turns }
import ../helpers {
  driver, leaving_within, random_fans, seating, test_fixture, unplanned_club, walker, with_children,
}

fn planned(fans: [Fan], bookings: [Booking] = [], pinned: [FanId] = []) -> Plan {
  Plan.from_bookings(test_fixture, fans, propose(test_fixture, fans, bookings, pinned))
}

fn bookings_of(plan: Plan, fans: [Fan]) -> List<Booking> {
  fans.filter(fan => plan.is_seated(fan.id)).map(fan => plan.booking_of(fan.id))
}

const ann = driver(1, "Ann", 100)
const bo = driver(2, "Bo", 200)
const cy = walker(3, "Cy", 400)

test "with nobody, or no cars, the plan is empty" {
  expect planned([]).cars.is_empty() and planned([cy]).cars.is_empty()
}

test "whoever has driven less drives, even with a longer detour" {
  expect seating(planned([ann, bo, cy])) == ["Ann Bo Cy / Ann Bo Cy"]
  expect seating(planned([Fan { ..ann, drives: 1 }, bo, cy])) == ["Bo Ann Cy / Bo Ann Cy"]
}

test "a driver who has done their share still drives if it gets someone there" {
  family = with_children(cy, ["Kit", "Lou", "Max"])
  veteran = Fan { ..driver(2, "Bo", 200, seats: 6), drives: 999 }
  expect seating(planned([ann, veteran, family])) == ["Bo Ann Cy / Bo Ann Cy"]
}

test "the two legs are planned separately" {
  early = Fan { ..leaving_within(bo, 120, 180), travel: :home_only }
  expect seating(planned([ann, early, leaving_within(cy, 150, 200)])).sorted()
    == [" / Bo Cy", "Ann Cy / Ann"]
}

test "someone with no way home isn't taken" {
  expect seating(planned([ann, leaving_within(cy, 150, 200)])) == ["Ann / Ann"]
}

test "a pinned car keeps its driver, and takes nobody new" {
  fans = [Fan { ..ann, drives: 9 }, bo, cy]
  bookings = bookings_of(planned([ann, cy]), fans)
  expect seating(planned(fans, bookings: bookings, pinned: [ann.id]))
    == ["Ann Cy / Ann Cy", "Bo / Bo"]
  expect seating(planned(fans, bookings: bookings)) == ["Bo Ann Cy / Bo Ann Cy"]
}

test "every booking that's proposed is accepted, and pinned cars stay as they are" (seed: u32) {
  set_time_limit(120s)
  var rng = random.new(seed)
  fans = random_fans(edit rng, 8)
  before = planned(fans[..6])
  pinned = before.cars.filter(_ => rng.chance(0.5))
  proposed =
    propose(test_fixture, fans, bookings_of(before, fans), pinned.map(car => car.driver.id))
  after = Plan.from_bookings(test_fixture, fans, proposed)
  expect bookings_of(after, fans) == proposed
  expect pinned.all(car => after.cars.has(car))
}

test "a small club gets as many seated as any plan could, with turns about as fair" (seed: u32) {
  set_time_limit(120s)
  var rng = random.new(seed)
  fans = random_fans(edit rng, 6)
  (club, plan) = (unplanned_club(fans), planned(fans))
  (fewest_left, fairest_turns) = allowed_plans(club)
      .map(it => (people_left(club, it), turns(club, it)))
      .min()
    else panic("there's always the empty plan")
  expect people_left(club, plan) == fewest_left

  // An earlier drive is priced at 40 km, so on this wide map a much shorter route can outweigh one.
  expect turns(club, plan) <= fairest_turns + 1
}

test "a replan after one passenger drops out moves nobody else" {
  fans = List.filled_by(12, id => driver(id, "Fan {id}", 100 + 10 * id))
  before = planned(fans)
  dropout =
    fans.first_where(fan => not before.booking_of(fan.id).is_driving()) else panic("someone rides")
  rest = fans.filter(fan => fan != dropout)
  after = planned(rest, bookings: bookings_of(before, fans))
  expect bookings_of(after, rest) == bookings_of(before, rest)
}

test "two passengers are both seated, though each would rather have the seat that the other needs" {
  fans = [
    leaving_within(walker(0, "Cy", 500, y: 500), 30, 120),
    Fan {
      ..leaving_within(driver(1, "Ann", 0, y: 200, detour_km: 11), 60, 150),
      ready_at: 12 * 60,
    },
    leaving_within(driver(3, "Bo", 300, seats: 2, detour_km: 8), 0, 30),
    leaving_within(walker(4, "Di", 700), 0, 30),
  ]

  expect seating(planned(fans)).sorted() == ["Ann Di / Ann Cy", "Bo Cy / Bo Di"]
}

test "one car takes everyone, though the shortest order would collect someone too soon" {
  fans = [
    walker(0, "Cy", 700),
    Fan { ..driver(1, "Bo", 100, y: 500, detour_km: 1), drives: 2 },
    driver(2, "Ann", 200, y: 200, seats: 6, detour_km: 23),
    walker(4, "Di", 100, y: 400),
    Fan { ..walker(5, "Ed", 200, y: 100), ready_at: 11 * 60 + 45 },
  ]

  expect seating(planned(fans)) == ["Ann Bo Di Ed Cy / Ann Ed Di Bo Cy"]
}
