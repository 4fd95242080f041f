// The four rules about who's left off the list to tell, and then the words and lemmas that they
// use.
part of telling

// The plan has them in this driver's car, no earlier than this and at most ten minutes later.
pub spec fn is_as_promised(plan: Plan, leg: Leg, id: FanId, driver: FanId, minute: Int) -> Bool {
  any car in plan.cars {
    car.driver.id == driver and car.ride(leg) is some(ride) and any stop, fan in ride.fans {
      fan.id == id
        and minute <= (if leg == :out { ride.times[stop] } else { ride.at_ground }) <= minute + 10
    }
  }
}

// Nobody who's left off the list waits for a car that isn't coming, or has been and gone.
pub proof fn nobody_is_missed(told: Told, plan: Plan, fans: [Fan], fan: Fan, leg: Leg) {
  require fans.has(fan) and fan.is_coming()
  require not calls_for(told, plan, fans).any(call => call.fan == fan)
  claim match told.to(fan.id).seat(leg) {
    some(seat) => is_as_promised(plan, leg, fan.id, seat.driver, seat.minute)
    none => not plan.cars.any(car => car.carries(leg, fan.id))
  }

  has_no_news(told, plan, fans, fan, leg)
}

// No driver who's left off the list goes to an address that a passenger has since changed.
pub proof fn no_address_is_missed(told: Told, plan: Plan, fans: [Fan], driver: Fan, leg: Leg) {
  require fans.has(driver) and driver.is_coming()
  require not calls_for(told, plan, fans).any(call => call.fan == driver)
  claim if told.to(driver.id).seat(leg) is some(seat)
      and plan.car_with(leg, driver.id) is some(car)
      and car.driver.id == driver.id {
    every fan in car.aboard(leg)[1..] { is_known(seat, fan.id, fan.address) }
  }

  has_no_news(told, plan, fans, driver, leg)
  has_first_seat(plan, leg, driver)
  if told.to(driver.id).seat(leg) is some(seat) and drives(plan, leg, driver) is some(ride) {
    now = Seat.of(ride, 0)
    prove every at, fan in ride.fans[1..] {
      now.passengers[at].id == fan.id and now.passengers[at].address == fan.address
    }

    prove every at in 0..ride.fans.size - 1 {
      is_known(seat, now.passengers[at].id, now.passengers[at].address)
    }
  }
}

// A driver who was told of an earlier plan, and is left off the list, is due at each door no
// earlier than they were then, and at most ten minutes later.
pub proof fn no_pickup_is_missed(told: Told, earlier: Plan, plan: Plan, fans: [Fan], driver: Fan) {
  require told.to(driver.id) == Arrangements.of(earlier, driver.id)
  require fans.has(driver) and driver.is_coming()
  require not calls_for(told, plan, fans).any(call => call.fan == driver)
  claim if drives(earlier, :out, driver) is some(was) and drives(plan, :out, driver) is some(now) {
    every then in 1..was.fans.size {
      every stop in 1..now.fans.size {
        was.fans[then].id != now.fans[stop].id
          or was.times[then] <= now.times[stop] <= was.times[then] + 10
      }
    }
  }

  has_no_news(told, plan, fans, driver, :out)
  has_first_seat(plan, :out, driver)
}

// A driver who's left off the list, and keeps to the times that they were told, never leaves the
// ground or calls at a door before a passenger can go.
pub proof fn nobody_is_left_behind(told: Told, plan: Plan, fans: [Fan], driver: Fan) {
  require fans.has(driver) and driver.is_coming()
  require not calls_for(told, plan, fans).any(call => call.fan == driver)
  claim if drives(plan, :home, driver) is some(ride) {
    told.to(driver.id).home is some(seat) and every fan in ride.fans[1..] {
      seat.minute >= plan.fixture.kickoff + plan.fixture.match_minutes + fan.leaving.earliest
    }
  }

  claim if drives(plan, :out, driver) is some(ride) {
    told.to(driver.id).out is some(seat) and every fan in ride.fans[1..] {
      if seat.pickup(fan.id) is some(minute) and fan.ready_at is some(ready) { minute >= ready }
    }
  }

  has_no_news(told, plan, fans, driver, :out)
  has_no_news(told, plan, fans, driver, :home)
}

// The trip that this adult makes, if it's in their own car.
spec fn drives(plan: Plan, leg: Leg, driver: Fan) -> Ride? {
  car = try plan.car_with(leg, driver.id)
  if car.driver.id == driver.id { car.ride(leg) } else { none }
}

// What an adult was told still holds, on both trips.
spec fn knows_their_day(told: Told, plan: Plan, id: FanId) -> Bool {
  opaque

  knows_trip(plan, :out, id, told.to(id).out) and knows_trip(plan, :home, id, told.to(id).home)
}

spec fn knows_trip(plan: Plan, leg: Leg, id: FanId, told: Seat?) -> Bool {
  opaque

  now = seat_in(plan, leg, id)
  if is_another_trip(told, now) { return false }
  if told is some(was) and now is some(seat) and not knows_addresses(was, seat) { return false }
  ride = driven_by(plan, leg, id) else return true
  match leg {
    :out => suits(told, ride.fans, ride.times)
    :home => not leaves_too_soon(told, plan.fixture, ride.fans)
  }
}

spec fn knows_addresses(told: Seat, now: Seat) -> Bool {
  every rider in now.passengers {
    rider.address is none or is_known(told, rider.id, rider.address)
  }
}

// The driver was told of this passenger, and at this address if any was recorded.
pub spec fn is_known(told: Seat, id: FanId, address: Text?) -> Bool {
  any rider in told.passengers {
    rider.id == id and (rider.address is none or rider.address == address)
  }
}

// The time that the driver was told for each door is near enough, and suits whoever lives there.
spec fn suits(told: Seat?, route: [Fan], minutes: [Int]) -> Bool {
  every stop, fan in route {
    if told?.pickup(fan.id) is some(was) {
      was <= minutes[stop] <= was + 10 and fan.is_ready_at(was)
    }
  }
}

// An adult is left off the list only if there's no reason at all to ring them.
proof fn has_no_news(told: Told, plan: Plan, fans: [Fan], fan: Fan, leg: Leg) {
  require fans.has(fan) and fan.is_coming()
  require not calls_for(told, plan, fans).any(call => call.fan == fan)
  claim not is_another_trip(told.to(fan.id).seat(leg), seat_in(plan, leg, fan.id))
  claim if told.to(fan.id).seat(leg) is some(was) and seat_in(plan, leg, fan.id) is some(now) {
    knows_addresses(was, now)
  }

  claim if driven_by(plan, :out, fan.id) is some(ride) {
    suits(told.to(fan.id).out, ride.fans, ride.times)
  }

  claim if driven_by(plan, :home, fan.id) is some(ride) {
    not leaves_too_soon(told.to(fan.id).home, plan.fixture, ride.fans)
  }
}

// A driver's seat is the first of their own ride.
proof fn has_first_seat(plan: Plan, leg: Leg, driver: Fan) {
  claim if drives(plan, leg, driver) is some(ride) {
    ride.leg == leg
      and driven_by(plan, leg, driver.id) == ride
      and seat_in(plan, leg, driver.id) == Seat.of(ride, 0)
  }
}
