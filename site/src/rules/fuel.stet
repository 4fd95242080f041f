// What a car's fuel costs, and who pays what.
import ./carpool { Carpool }
import ./fan { Fan, FanId, Leg }
import ./money { Rounding }

part fuel_proofs

// `seats` counts both legs, so an adult with one child who goes there and back in the car has four.
pub data Share { fan: Fan, seats: Size, cents: Int }

pub type Bill { pub readonly cents: Int, pub readonly shares: List<Share> }
  claim @shares.sum(share => share.cents) == @cents

// The driver's share comes first.
pub fn Bill.of(car: Carpool, rounding: Rounding) -> Bill {
  // The cost is the driver's rate over both trips, to the nearest cent.
  claim car.driver.car is some(own)
    and -50_000
      < result.cents * 100_000
        - (meters_on(car, :out) + meters_on(car, :home)) * own.cents_per_100_km
      <= 50_000

  // Each adult who rode has exactly one share, and nobody else has one.
  claim every id: FanId {
    result.shares.count(share => share.fan.id == id) == if rode(car, id) { 1 } else { 0 }
  }

  // A share is for the seats that its adult and their children took.
  claim every share in result.shares {
    (car.aboard(:out).has(share.fan) or car.aboard(:home).has(share.fan))
      and share.seats == seats_on(car, :out, share.fan.id) + seats_on(car, :home, share.fan.id)
  }

  // Nobody is paid to travel, not even the driver.
  claim every share in result.shares { share.cents >= 0 }

  // At Exact, everyone pays for their own seats, to within a cent.
  claim rounding != :exact or every share in result.shares {
    is_fair(share, result.cents, result.shares.sum(other => other.seats))
  }

  // With a step, the driver covers what's left of what the passengers pay.
  claim result.shares.size > 0 and result.shares[0].fan == car.driver
  claim if rounding.step is some(step) { is_in_steps(result.shares, result.cents, step) }
  claim if rounding.step is some(step) { is_as_near_as_can_be(result.shares, result.cents, step) }

  cents = cost(car)
  unpaid = car.everyone().map(fan => Share { fan, seats: seats_taken(car, fan.id), cents: 0 })
  match rounding.step {
    some(step) => Bill { cents, shares: split_in_steps(cents, step, unpaid) }
    none => Bill { cents, shares: split(cents, unpaid) }
  }
}

spec fn meters_on(car: Carpool, leg: Leg) -> Int { car.ride(leg)?.meters else 0 }

spec fn rode(car: Carpool, id: FanId) -> Bool {
  any leg: Leg {
    any fan in car.aboard(leg) { fan.id == id }
  }
}

spec fn seats_on(car: Carpool, leg: Leg, id: FanId) -> Int {
  car.aboard(leg)
    .sum(fan => if fan.id == id { 1 + fan.children.count(child => child.is_coming) } else { 0 })
}

// The cost is rounded once, to the nearest cent.
fn cost(car: Carpool) -> Size {
  rate = car.driver.car?.cents_per_100_km else panic("a driver has a car")
  (car.meters() * rate + 50_000) / 100_000
}

fn seats_taken(car: Carpool, id: FanId) -> Size {
  claim result == seats_on(car, :out, id) + seats_on(car, :home, id)

  (car.aboard(:out) + car.aboard(:home)).sum(fan => if fan.id == id { fan.heads() } else { 0 })
}

spec fn is_fair(share: Share, cents: Int, all_seats: Int) -> Bool {
  (share.cents - 1) * all_seats < cents * share.seats < (share.cents + 1) * all_seats
}

// What's lost by rounding one share down is carried to the next, so nothing is lost in the end.
fn split(cents: Size, unpaid: [Share]) -> List<Share> {
  require unpaid.size > 0 and every share in unpaid { share.seats > 0 }
  claim result.size == unpaid.size and every at, share in result {
    share.fan == unpaid[at].fan and share.seats == unpaid[at].seats
  }

  claim result.sum(share => share.cents) == cents
  claim result.sum(share => share.seats) == unpaid.sum(share => share.seats)
  claim every share in result {
    share.cents >= 0 and is_fair(share, cents, unpaid.sum(other => other.seats))
  }

  all_seats = unpaid.sum(share => share.seats)
  var shares = List<Share>(), carry = 0
  for share in unpaid {
    invariant 0 <= carry < all_seats
    invariant shares.sum(it => it.cents) * all_seats + carry == cents * shares.sum(it => it.seats)

    due = cents * share.seats + carry
    shares.push(Share { ..share, cents: due / all_seats })
    carry = due % all_seats
  }

  shares
}

// How far a share is above its part, in cents times all the car's seats.
spec fn excess(share: Share, cents: Int, all_seats: Int) -> Int {
  share.cents * all_seats - cents * share.seats
}

// Every passenger pays a whole number of steps, less than one step from their part, and those who
// took as many seats pay the same.
spec fn is_in_steps(shares: [Share], cents: Int, step: Int) -> Bool {
  all_seats = shares.sum(share => share.seats)
  every share in shares[1..] {
    share.cents % step == 0
      and -step * all_seats < excess(share, cents, all_seats) < step * all_seats
      and every other in shares[1..] { other.seats != share.seats or other.cents == share.cents }
  }
}

// Every passenger pays the nearest step, and a half goes up. They pay less only if the driver would
// make a profit from one more step each from all who took as many seats.
spec fn is_as_near_as_can_be(shares: [Share], cents: Int, step: Int) -> Bool {
  all_seats = shares.sum(share => share.seats)
  every share in shares[1..] {
    2 * excess(share, cents, all_seats) <= step * all_seats
      and (2 * excess(share, cents, all_seats) > -step * all_seats
        or shares[0].cents < one_step_each(shares[1..], share.seats, step))
  }
}

spec fn one_step_each(shares: [Share], seats: Int, step: Int) -> Int {
  shares.sum(it => if it.seats == seats { step } else { 0 })
}

// The driver comes first, and covers whatever the passengers don't.
fn split_in_steps(cents: Size, step: Int, unpaid: [Share]) -> List<Share> {
  require step > 0 and unpaid.size > 0 and every share in unpaid { share.seats > 0 }
  claim has_same_seats(result, unpaid)
  claim every id: FanId {
    result.count(share => share.fan.id == id) == unpaid.count(share => share.fan.id == id)
  }

  claim result.sum(share => share.cents) == cents
  claim every share in result { share.cents >= 0 }
  claim is_in_steps(result, cents, step)
  claim is_as_near_as_can_be(result, cents, step)

  parts = Parts { cents, all_seats: unpaid.sum(share => share.seats), step }
  paid = parts.paid_by(unpaid[1..])
  prove every share in paid { is_near(share, parts) }
  shares = [Share { ..unpaid[0], cents: cents - paid.sum(share => share.cents) }] + paid
  prove shares.sum(share => share.seats) == parts.all_seats
  shares
}

// One car's cost, split by seats and measured in steps.
data Parts { cents: Size, all_seats: Int, step: Int } where all_seats > 0 and step > 0

fn Parts.step_below(self, seats: Size) -> Int {
  claim result == below(self, seats)

  @cents * seats / (@all_seats * @step) * @step
}

// How far a part is above the step below it, in cents times all the car's seats.
fn Parts.over(self, seats: Size) -> Int { @cents * seats % (@all_seats * @step) }

fn Parts.goes_up(self, seats: Size) -> Bool {
  claim result == is_half_or_more(self, seats)

  2 * @over(seats) >= @all_seats * @step
}

// In a cheap car, the nearest steps could leave the driver with a profit. So every share starts at
// the step below, and goes up only if the cost has room for all who took as many seats. Those
// nearest to the step above have the first turn.
fn Parts.paid_by(self, passengers: [Share]) -> List<Share> {
  require every it in passengers { it.seats > 0 }
  require passengers.sum(it => it.seats) <= @all_seats
  claim has_same_seats(result, passengers) and are_rounded(self, result)
  claim every it in result { has_had_its_turn(self, result, it) }

  var paid = passengers.map(it => Share { ..it, cents: @step_below(it.seats) })
  proof steps_below_fit(self, paid)
  turns = passengers.map(it => it.seats).sorted_by(seats => (-@over(seats), -seats))
  for at, seats in turns {
    invariant has_same_seats(paid, passengers) and are_rounded(self, paid)
    invariant every it in paid {
      not turns[..at].has(it.seats) or has_had_its_turn(self, paid, it)
    }

    if not @goes_up(seats) { continue }
    raised = with_price(paid, seats, @step_below(seats) + @step)
    proof raising_adds_a_step_each(self, paid, seats, raised)
    prove every it in paid {
      one_step_each(raised, it.seats, @step) == one_step_each(paid, it.seats, @step)
    }

    if raised.sum(it => it.cents) <= @cents { paid = raised }
  }

  paid
}

fn with_price(shares: [Share], seats: Int, cents: Int) -> List<Share> {
  shares.map(it => if it.seats == seats { Share { ..it, cents } } else { it })
}
