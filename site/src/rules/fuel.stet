// What a car's fuel costs, and who pays what.
import ./carpool { Carpool }
import ./fan { Fan, FanId, Leg }
import ./money { Rounding }

// `seats` counts both legs, so an adult with one child who goes there and back in the car has four.
pub data Share { fan: Fan, seats: Int, cents: Int }

pub type Bill { pub readonly cents: Int, pub readonly shares: List<Share> }
  claim @shares.sum(share => share.cents) == @cents

// The driver's share comes first.
pub fn Bill.of(car: Carpool, rounding: Rounding) -> Bill {
  // The cost is the driver's rate over both trips, to the nearest cent.
  claim car.driver.car is some(own)
    and -50_000
      < result.cents * 100_000
        - (meters_on(car, :out) + meters_on(car, :home)) * own.cents_per_100_km
      <= 50_000

  // Each adult who rode has exactly one share, and nobody else has one.
  claim every id: FanId {
    result.shares.count(share => share.fan.id == id) == if rode(car, id) { 1 } else { 0 }
  }

  // A share is for the seats that its adult and their children took.
  claim every share in result.shares {
    (car.aboard(:out).has(share.fan) or car.aboard(:home).has(share.fan))
      and share.seats == seats_on(car, :out, share.fan.id) + seats_on(car, :home, share.fan.id)
  }

  // Nobody is paid to travel, not even the driver.
  claim every share in result.shares { share.cents >= 0 }

  // At Exact, everyone pays for their own seats, to within a cent.
  claim rounding != :exact or every share in result.shares {
    is_fair(share, result.cents, result.shares.sum(other => other.seats))
  }

  cents = cost(car)
  unpaid = car.everyone().map(fan => Share { fan, seats: seats_taken(car, fan.id), cents: 0 })
  match rounding.step {
    some(step) => Bill { cents, shares: split_in_steps(cents, step, unpaid) }
    none => Bill { cents, shares: split(cents, unpaid) }
  }
}

spec fn meters_on(car: Carpool, leg: Leg) -> Int { car.ride(leg)?.meters else 0 }

spec fn rode(car: Carpool, id: FanId) -> Bool {
  any leg: Leg {
    any fan in car.aboard(leg) { fan.id == id }
  }
}

spec fn seats_on(car: Carpool, leg: Leg, id: FanId) -> Int {
  car.aboard(leg)
    .sum(fan => if fan.id == id { 1 + fan.children.count(child => child.is_coming) } else { 0 })
}

// The cost is rounded once, to the nearest cent.
fn cost(car: Carpool) -> Size {
  rate = car.driver.car?.cents_per_100_km else panic("a driver has a car")
  (car.meters() * rate + 50_000) / 100_000
}

fn seats_taken(car: Carpool, id: FanId) -> Size {
  claim result == seats_on(car, :out, id) + seats_on(car, :home, id)

  (car.aboard(:out) + car.aboard(:home)).sum(fan => if fan.id == id { fan.heads() } else { 0 })
}

spec fn is_fair(share: Share, cents: Int, all_seats: Int) -> Bool {
  (share.cents - 1) * all_seats < cents * share.seats < (share.cents + 1) * all_seats
}

// What's lost by rounding one share down is carried to the next, so nothing is lost in the end.
fn split(cents: Size, unpaid: [Share]) -> List<Share> {
  require unpaid.size > 0 and every share in unpaid { share.seats > 0 }
  claim result.size == unpaid.size and every at, share in result {
    share.fan == unpaid[at].fan and share.seats == unpaid[at].seats
  }

  claim result.sum(share => share.cents) == cents
  claim result.sum(share => share.seats) == unpaid.sum(share => share.seats)
  claim every share in result {
    share.cents >= 0 and is_fair(share, cents, unpaid.sum(other => other.seats))
  }

  all_seats = unpaid.sum(share => share.seats)
  var shares = List<Share>(), carry = 0
  for share in unpaid {
    invariant 0 <= carry < all_seats
    invariant shares.sum(it => it.cents) * all_seats + carry == cents * shares.sum(it => it.seats)

    due = cents * share.seats + carry
    shares.push(Share { ..share, cents: due / all_seats })
    carry = due % all_seats
  }

  shares
}

// Each passenger pays the nearest whole number of steps, and the driver covers what's left. In a
// cheap car that could leave the driver with a profit. So every share starts at the step below, and
// goes up only while the cost has room for all who took as many seats, the nearest first.
fn split_in_steps(cents: Size, step: Int, unpaid: [Share]) -> List<Share> {
  require step > 0 and unpaid.size > 0 and every share in unpaid { share.seats > 0 }

  // A part is `cents * seats / divisor` steps.
  divisor = unpaid.sum(share => share.seats) * step
  var paid = unpaid[1..].map(it => Share { ..it, cents: cents * it.seats / divisor * step })
  nearest_first = paid.map(it => it.seats).sorted_by(seats => (-(cents * seats % divisor), -seats))
  for seats in nearest_first {
    if 2 * (cents * seats % divisor) < divisor { continue }
    step_above = (cents * seats / divisor + 1) * step
    raised = paid.map(it => if it.seats == seats { Share { ..it, cents: step_above } } else { it })
    if raised.sum(it => it.cents) <= cents { paid = raised }
  }

  [Share { ..unpaid[0], cents: cents - paid.sum(it => it.cents) }] + paid
}
