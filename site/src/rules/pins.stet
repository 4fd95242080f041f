// What a replan may do to a pinned car.
import ./carpool { Carpool }
import ./fan { Leg }
import ./plan { Booking }

// The car still goes. It has lost nobody, and has gained only those who were booked in it already.
pub spec fn is_honored(car: Carpool, cars: [Carpool], bookings: [Booking]) -> Bool {
  any now in cars {
    now.driver == car.driver and every leg: Leg { is_honored_on(leg, car, now, bookings) }
  }
}

spec fn is_honored_on(leg: Leg, car: Carpool, now: Carpool, bookings: [Booking]) -> Bool {
  (every fan in car.aboard(leg) { now.aboard(leg).has(fan) }) and every fan in now.aboard(leg) {
    car.aboard(leg).has(fan) or any booking in bookings {
      booking.fan == fan.id and booking.driver(leg) == car.driver.id
    }
  }
}

pub fn check(car: Carpool, cars: [Carpool], bookings: [Booking]) -> Bool {
  claim result == is_honored(car, cars, bookings)

  cars.any(
    now => now.driver == car.driver
      and check_leg(:out, car, now, bookings)
      and check_leg(:home, car, now, bookings)
  )
}

fn check_leg(leg: Leg, car: Carpool, now: Carpool, bookings: [Booking]) -> Bool {
  claim result == is_honored_on(leg, car, now, bookings)

  newcomers = now.aboard(leg).filter(fan => not car.aboard(leg).has(fan))
  car.aboard(leg).all(fan => now.aboard(leg).has(fan))
    and newcomers.all(
      fan => bookings.any(it => it.fan == fan.id and it.driver(leg) == car.driver.id)
    )
}
