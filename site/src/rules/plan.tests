import random
import ./helpers { driver, leaving_within, random_fans, seating, test_fixture, walker }

const ann = driver(1, "Ann", 100, seats: 2)
const bo = leaving_within(driver(2, "Bo", 200), 120, 180)
const cy = walker(3, "Cy", 400)

fn booking(fan: Int, out: Int?, home: Int?) -> Booking {
  Booking { fan: FanId(fan), out: out.map(id => FanId(id)), home: home.map(id => FanId(id)) }
}

fn plan_of(fans: [Fan], bookings: [Booking]) -> List<Text> {
  seating(Plan.from_bookings(test_fixture, fans, bookings))
}

test "a fan can go out in one car and come home in another" {
  bookings = [booking(3, 2, 1), booking(1, 1, 1), booking(2, 2, 2)]
  expect plan_of([ann, bo, cy], bookings) == ["Ann / Ann Cy", "Bo Cy / Bo"]
}

test "a fan with no ride home doesn't get the ride out" {
  for home in [none, some(2), some(9)] {
    bookings = [booking(1, 1, 1), booking(2, 2, 2), booking(3, 1, home)]
    expect plan_of([ann, bo, cy], bookings) == ["Ann / Ann", "Bo / Bo"]
  }
}

test "a fan who asks for one way gets just that" {
  bookings = [booking(1, 1, 1), booking(3, 1, 1)]
  expect plan_of([ann, Fan { ..cy, travel: :out_only }], bookings) == ["Ann Cy / Ann"]
  expect plan_of([ann, Fan { ..cy, travel: :home_only }], bookings) == ["Ann / Ann Cy"]
  expect plan_of([ann, Fan { ..cy, travel: :absent }], bookings) == ["Ann / Ann"]
}

test "a driver who stays over brings nobody home" {
  bookings = [booking(1, 1, 1), booking(3, 1, 1)]
  expect plan_of([Fan { ..ann, travel: :out_only }, cy], bookings) == ["Ann / "]
}

test "a driver can't leave the car at the ground" {
  expect plan_of([ann, bo], [booking(2, 2, 2), booking(1, 1, 2)]) == ["Bo / Bo", "Ann / Ann"]
}

test "the last seat goes to the earlier booking, and nobody is booked twice" {
  bookings = [booking(1, 1, 1), booking(4, 1, 1), booking(3, 1, 1), booking(1, 1, 1)]
  expect plan_of([ann, cy, walker(4, "Di", 500)], bookings) == ["Ann Di / Ann Di"]
}

test "a plan's own bookings make the same plan again" (seed: u32) {
  var rng = random.new(seed)
  fans = random_fans(edit rng, 6)
  bookings = List.filled_by(30, _ => booking(rng.below(6), rng.below(6), rng.below(6)))
  plan = Plan.from_bookings(test_fixture, fans, bookings)
  again = Plan.from_bookings(test_fixture, fans, fans.map(fan => plan.booking_of(fan.id)))
  expect seating(again).sorted() == seating(plan).sorted()
}
