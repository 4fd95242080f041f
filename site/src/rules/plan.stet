// Who rides with whom. A fan only ever joins a plan for their whole day, so a plan can leave
// someone out, but can't strand them.
import json { Json }
import ./carpool { Carpool, can_drive, has_no_more_room }
import ./fan { Fan, FanId, Leg }
import ./fixture { Fixture }
import ./ride { Misfit }

part plan_proofs

// The driver that a fan goes with on each leg. A driver's own booking names themselves.
pub data Booking is Json { fan: FanId, out: FanId? = none, home: FanId? = none }

pub fn Booking.driver(self, leg: Leg) -> FanId? {
  match leg {
    :out => @out
    :home => @home
  }
}

pub fn Booking.is_driving(self) -> Bool { @out == @fan or @home == @fan }

pub type Plan { pub readonly fixture: Fixture, pub readonly cars: List<Carpool> }
  // Whoever is in any car has exactly one place on each leg that they asked for, and none on a leg
  // that they didn't.
  claim all_have_whole_days(@cars)
  claim all_are_for(@cars, @fixture)

spec fn all_are_for(cars: [Carpool], fixture: Fixture) -> Bool {
  every car in cars { car.is_for(fixture) }
}

spec fn all_have_whole_days(cars: [Carpool]) -> Bool {
  every car in cars {
    every leg: Leg {
      every fan in car.aboard(leg) { has_whole_day(cars, fan) }
    }
  }
}

spec fn places(cars: [Carpool], leg: Leg, id: FanId) -> Int {
  cars.sum(car => car.aboard(leg).count(fan => fan.id == id))
}

spec fn has_whole_day(cars: [Carpool], fan: Fan) -> Bool {
  places(cars, :out, fan.id) == (if fan.travel is :both | :out_only { 1 } else { 0 })
    and places(cars, :home, fan.id) == (if fan.travel is :both | :home_only { 1 } else { 0 })
}

pub spec fn has_only(cars: [Carpool], fans: [Fan]) -> Bool {
  every car in cars {
    every leg: Leg {
      every fan in car.aboard(leg) { fans.has(fan) }
    }
  }
}

// Whether a booking breaks no rule, given the cars as they are.
pub spec fn fits(fixture: Fixture, cars: [Carpool], fan: Fan, booking: Booking) -> Bool {
  if booking.out == booking.fan or booking.home == booking.fan { return can_drive(fixture, fan) }
  (not fan.wants(:out) or has_room(cars, :out, booking.out, fan))
    and (not fan.wants(:home) or has_room(cars, :home, booking.home, fan))
}

spec fn has_room(cars: [Carpool], leg: Leg, driver: FanId?, fan: Fan) -> Bool {
  cars.find_where(car => car.driver.id == driver) is some(at) and cars[at].can_take(leg, fan)
}

// Whether this booking's fan has seats, or else there's a reason that they haven't.
pub spec fn is_settled(fixture: Fixture, cars: [Carpool], fans: [Fan], booking: Booking) -> Bool {
  fan = fans.first_where(it => it.id == booking.fan) else return true
  not fan.is_coming() or has_a_place(cars, fan.id) or not fits(fixture, cars, fan, booking)
}

spec fn has_a_place(cars: [Carpool], id: FanId) -> Bool {
  places(cars, :out, id) > 0 or places(cars, :home, id) > 0
}

spec fn Booking.asks_for(self, leg: Leg, car: Carpool) -> Bool {
  car.driver.id == if @is_driving() { some(@fan) } else { @driver(leg) }
}

spec fn are_as_booked(cars: [Carpool], bookings: [Booking]) -> Bool {
  every car in cars {
    every leg: Leg {
      every fan in car.aboard(leg) {
        any booking in bookings { booking.fan == fan.id and booking.asks_for(leg, car) }
      }
    }
  }
}

// Nobody gets a ride out without a ride home, unless they asked for one way.
pub proof fn nobody_is_stranded(plan: Plan) {
  claim every car in plan.cars {
    every fan in car.aboard(:out) {
      fan.travel == :out_only or any other in plan.cars { other.carries(:home, fan.id) }
    }
  } by {
    prove has_whole_day(plan.cars, fan)

    // They have one place on the way home, so some car must carry them.
    if fan.travel != :out_only { has_a_car_home(plan.cars, fan) }
  }
}

pub fn Plan.new(fixture: Fixture) -> Plan { Plan { fixture, cars: [] } }

// The plan that these bookings make. Any that would break a rule is left out, and where two compete
// for a seat the earlier one has it.
pub fn Plan.from_bookings(fixture: Fixture, fans: [Fan], bookings: [Booking]) -> Plan {
  claim result.fixture == fixture and has_only(result.cars, fans)

  // Nobody is left out whose booking could be added to the finished plan.
  claim every booking in bookings { is_settled(fixture, result.cars, fans, booking) }

  // Nobody is put in a car that they weren't booked in.
  claim are_as_booked(result.cars, bookings)

  var plan = Plan(fixture)
  ordered = bookings.filter(it => it.is_driving()) + bookings.filter(it => not it.is_driving())
  for at, booking in ordered {
    invariant plan.fixture == fixture and has_only(plan.cars, fans)
    invariant every done in ordered[..at] { is_settled(fixture, plan.cars, fans, done) }
    invariant are_as_booked(plan.cars, bookings)

    fan = fans.first_where(it => it.id == booking.fan) else continue
    spec before = plan.cars
    plan.book(fan, booking) catch _ { continue }
    prove bookings.has(booking)
    proof bookings_are_followed(before, plan.cars, fan, booking, bookings)
    prove every done in ordered[..at] { is_settled(fixture, plan.cars, fans, done) } by {
      stays_settled(fixture, before, plan.cars, fans, fan, booking, done)
    }
  }

  plan
}

// Seats a fan on every leg that they want, or else on none.
pub fn Plan.book(edit self, fan: Fan, booking: Booking) fails Misfit {
  require booking.fan == fan.id
  claim succeeds == (not has_a_place(old @cars, fan.id) and fits(@fixture, old @cars, fan, booking))
  claim if fails { identical(self, old self) } else { joined(old @cars, @cars, fan, booking) }
  claim if succeeds and not booking.is_driving() { are_no_roomier(old @cars, @cars) }
  claim @fixture == old @fixture

  if @is_seated(fan.id) { fail Misfit.already_seated }
  var cars = @cars
  if booking.is_driving() {
    cars.push(Carpool.start(@fixture, fan))
  } else {
    add_passenger(edit cars, fan, booking)
  }

  proof whole_days_are_kept(@cars, cars, fan, booking)
  @cars = cars
}

fn add_passenger(edit cars: List<Carpool>, fan: Fan, booking: Booking) fails Misfit {
  proved require not booking.is_driving()
  claim succeeds
    == ((not fan.wants(:out) or has_room(old cars, :out, booking.out, fan))
      and (not fan.wants(:home) or has_room(old cars, :home, booking.home, fan)))
  claim if succeeds {
    joined(old cars, cars, fan, booking) and are_no_roomier(old cars, cars)
  }

  claim if succeeds {
    every fixture: Fixture {
      all_are_for(cars, fixture) or not all_are_for(old cars, fixture)
    }
  }

  if fan.wants(:out) { board(edit cars, :out, booking, fan) }
  if fan.wants(:home) { board(edit cars, :home, booking, fan) }
}

fn board(edit cars: List<Carpool>, leg: Leg, booking: Booking, fan: Fan) fails Misfit {
  proved require not booking.is_driving()
  claim succeeds == has_room(old cars, leg, booking.driver(leg), fan)
  claim if succeeds {
    is_only_newcomer(old cars, cars, fan, booking) and are_no_roomier(old cars, cars)
  }

  claim if succeeds {
    every other: Leg { gains_place(old cars, cars, other, fan, other == leg) }
  }

  claim if succeeds and leg == :out {
    has_room(cars, :home, booking.home, fan) == has_room(old cars, :home, booking.home, fan)
  }

  claim if succeeds {
    every fixture: Fixture {
      all_are_for(cars, fixture) or not all_are_for(old cars, fixture)
    }
  }

  at = cars.find_where(car => car.driver.id == booking.driver(leg)) else fail Misfit.no_car
  cars[at] = cars[at].with_fan(leg, fan)
}

pub fn Plan.is_seated(self, id: FanId) -> Bool {
  claim result == has_a_place(@cars, id)

  @cars.any(car => car.carries(:out, id) or car.carries(:home, id))
}

pub fn Plan.car_with(self, leg: Leg, id: FanId) -> read Carpool? {
  @cars.first_where(car => car.carries(leg, id))
}

pub fn Plan.booking_of(self, id: FanId) -> Booking {
  Booking { fan: id, out: @car_with(:out, id)?.driver.id, home: @car_with(:home, id)?.driver.id }
}
