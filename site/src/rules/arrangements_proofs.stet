// The lemmas behind the rules about who's left off the list to tell.
part of arrangements

// An adult is left off the list only if there's no reason at all to ring them.
proof fn has_no_news(told: Told, plan: Plan, fans: [Fan], fan: Fan, leg: Leg) {
  require fans.has(fan) and fan.is_coming()
  require not told.calls(plan, fans).any(call => call.fan == fan)
  claim not is_another_trip(told.to(fan.id).seat(leg), seat_in(plan, leg, fan.id))
  claim if told.to(fan.id).seat(leg) is some(was) and seat_in(plan, leg, fan.id) is some(now) {
    knows_addresses(was, now)
  }

  claim if driven_by(plan, :out, fan.id) is some(ride) {
    suits(told.to(fan.id).out, ride.fans, ride.times)
  }

  claim if driven_by(plan, :home, fan.id) is some(ride) {
    not leaves_too_soon(told.to(fan.id).home, plan.fixture, ride.fans)
  }

  prove not Call.of(plan, fan, told.to(fan.id)).is_needed(plan)
}

// A driver's seat is the first of their own ride.
proof fn has_first_seat(plan: Plan, leg: Leg, driver: Fan) {
  claim if drives(plan, leg, driver) is some(ride) {
    ride.leg == leg
      and driven_by(plan, leg, driver.id) == ride
      and seat_in(plan, leg, driver.id) == Seat.of(ride, 0)
  }
}
