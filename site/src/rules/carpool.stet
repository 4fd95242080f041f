// One car's whole day.
import ./fan { Fan, FanId, Leg }
import ./fixture { Fixture }
import ./ride { Misfit, Ride }

pub type Carpool { pub readonly driver: Fan, out: Ride?, home: Ride? }
  // The car goes wherever its driver goes, so it's never left at the ground by mistake.
  claim is_drivers_leg(@driver, :out, @out) and is_drivers_leg(@driver, :home, @home)

fn is_drivers_leg(driver: Fan, leg: Leg, ride: Ride?) -> Bool {
  match ride {
    some(it) => driver.wants(leg) and it.leg == leg and it.fans[0] == driver
    none => not driver.wants(leg)
  }
}

// Whether its distances and times were worked out for this match.
pub spec fn Carpool.is_for(self, fixture: Fixture) -> Bool {
  (@out is none or @out?.fixture == fixture) and (@home is none or @home?.fixture == fixture)
}

// A car with only its driver, and the driver's children.
pub fn Carpool.start(fixture: Fixture, driver: Fan) -> Carpool fails Misfit {
  claim if succeeds {
    result.driver == driver and result.is_for(fixture) and every leg: Leg {
      result.aboard(leg) == if driver.wants(leg) { [driver] } else { [] }
    }
  }

  if driver.offered_car() is none { fail Misfit.no_car }
  out = if driver.wants(:out) { some(Ride.of(fixture, :out, [driver])) } else { none }
  home = if driver.wants(:home) { some(Ride.of(fixture, :home, [driver])) } else { none }
  Carpool { driver, out, home }
}

pub fn Carpool.ride(self, leg: Leg) -> read Ride? {
  match leg {
    :out => @out
    :home => @home
  }
}

// The adults who are in the car on this leg, with the driver first.
pub fn Carpool.aboard(self, leg: Leg) -> [Fan] {
  if @ride(leg) is some(ride) { ride.fans } else { [] }
}

pub fn Carpool.carries(self, leg: Leg, id: FanId) -> Bool { @aboard(leg).any(fan => fan.id == id) }

pub fn Carpool.with_fan(self, leg: Leg, fan: Fan) -> Carpool fails Misfit {
  claim if succeeds {
    result.driver == @driver
      and is_permutation(result.aboard(leg), @aboard(leg) + [fan])
      and every other: Leg { other == leg or result.aboard(other) == @aboard(other) }
  }

  ride = (@ride(leg) else fail Misfit.no_car).with_fan(fan)
  match leg {
    :out => Carpool { ..self, out: ride }
    :home => Carpool { ..self, home: ride }
  }
}

pub fn Carpool.meters(self) -> Int { (@out?.meters else 0) + (@home?.meters else 0) }

// The adults who are in the car on either leg, once each, with the driver first.
pub fn Carpool.everyone(self) -> List<Fan> {
  @aboard(:out) + @aboard(:home).filter(fan => not @carries(:out, fan.id))
}

pub fn Carpool.gives_a_lift(self) -> Bool { @everyone().size > 1 }
