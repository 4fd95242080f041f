// Why adding one fan to a plan leaves everyone with a whole day, and makes no room for anyone who
// was refused.
part of plan

// Whether this fan has gained a place on each leg that they want, and nobody else has gained or
// lost.
spec fn joined(before: [Carpool], after: [Carpool], fan: Fan, booking: Booking) -> Bool {
  is_only_newcomer(before, after, fan, booking)
    and gains_place(before, after, :out, fan, fan.wants(:out))
    and gains_place(before, after, :home, fan, fan.wants(:home))
}

spec fn is_only_newcomer(
  before: [Carpool],
  after: [Carpool],
  newcomer: Fan,
  booking: Booking,
) -> Bool {
  every at, car in after {
    every leg: Leg {
      every fan in car.aboard(leg) {
        (fan == newcomer and booking.asks_for(leg, car))
          or (at < before.size
            and before[at].driver == car.driver
            and before[at].aboard(leg).has(fan))
      }
    }
  }
}

spec fn gains_place(before: [Carpool], after: [Carpool], leg: Leg, fan: Fan, does: Bool) -> Bool {
  every id: FanId {
    places(after, leg, id) == places(before, leg, id) + (if does and id == fan.id { 1 } else { 0 })
  }
}

proof fn whole_days_are_kept(before: [Carpool], after: [Carpool], newcomer: Fan, booking: Booking) {
  require all_have_whole_days(before) and joined(before, after, newcomer, booking)
  require places(before, :out, newcomer.id) == 0 and places(before, :home, newcomer.id) == 0
  claim has_whole_day(after, newcomer)
  claim all_have_whole_days(after)

  // Everyone who was there before has a place, so none of them is the newcomer.
  prove every car in before {
    every leg: Leg {
      every fan in car.aboard(leg) { fan.id != newcomer.id }
    }
  }
}

proof fn has_a_car_home(cars: [Carpool], fan: Fan) {
  require places(cars, :home, fan.id) > 0
  claim any car in cars { car.carries(:home, fan.id) }
}

spec fn are_no_roomier(before: [Carpool], after: [Carpool]) -> Bool {
  after.size == before.size and every at, car in after { has_no_more_room(before[at], car) }
}

proof fn bookings_are_followed(
  before: [Carpool],
  after: [Carpool],
  fan: Fan,
  booking: Booking,
  bookings: [Booking],
) {
  require are_as_booked(before, bookings) and is_only_newcomer(before, after, fan, booking)
  require bookings.has(booking) and booking.fan == fan.id
  claim are_as_booked(after, bookings)
}

// The drivers are booked first, so no car that a passenger needed can turn up later.
proof fn stays_settled(
  fixture: Fixture,
  before: [Carpool],
  after: [Carpool],
  fans: [Fan],
  fan: Fan,
  booking: Booking,
  earlier: Booking,
) {
  require is_settled(fixture, before, fans, earlier) and joined(before, after, fan, booking)
  require earlier.is_driving() or are_no_roomier(before, after)
  claim is_settled(fixture, after, fans, earlier)
}
