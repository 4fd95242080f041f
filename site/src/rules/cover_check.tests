import ./helpers { driver, test_fixture, walker }
import ./plan { Booking }

const fans = [driver(1, "Ann", 100), driver(2, "Bo", 200), walker(3, "Cy", 300)]

// Each pair is an adult's place in `fans`, and their driver's.
fn plan_of(seats: [(Int, Int)]) -> Plan {
  bookings = seats.map(((who, with_whom)) => {
    Booking { fan: fans[who].id, out: fans[with_whom].id, home: fans[with_whom].id }
  })

  Plan.from_bookings(test_fixture, fans, bookings)
}

test "a cover may move a passenger, but not take their seat or stand a driver down" {
  before = plan_of([(0, 0), (1, 1), (2, 0)])
  expect check(before, plan_of([(0, 0), (1, 1), (2, 1)]))
  expect not check(before, plan_of([(0, 0), (1, 1)]))
  expect not check(before, plan_of([(0, 0), (1, 0), (2, 0)]))
}
