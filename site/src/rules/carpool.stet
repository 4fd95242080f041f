// One car's whole day.
import ./fan { Fan, FanId, Leg }
import ./fixture { Fixture }
import ./ride as rides { Misfit, Ride }

pub type Carpool { pub readonly driver: Fan, out: Ride?, home: Ride? }
  // The car goes wherever its driver goes, so it's never left at the ground by mistake.
  claim is_drivers_leg(@driver, :out, @out) and is_drivers_leg(@driver, :home, @home)

fn is_drivers_leg(driver: Fan, leg: Leg, ride: Ride?) -> Bool {
  match ride {
    some(it) => driver.wants(leg) and it.leg == leg and it.fans[0] == driver
    none => not driver.wants(leg)
  }
}

// Whether its distances and times were worked out for this match.
pub spec fn Carpool.is_for(self, fixture: Fixture) -> Bool {
  (@out is none or @out?.fixture == fixture) and (@home is none or @home?.fixture == fixture)
}

pub spec fn can_drive(fixture: Fixture, driver: Fan) -> Bool {
  driver.is_coming()
    and (not driver.wants(:out) or rides.can_share(fixture, :out, [driver]))
    and (not driver.wants(:home) or rides.can_share(fixture, :home, [driver]))
}

pub spec fn Carpool.can_take(self, leg: Leg, fan: Fan) -> Bool {
  @ride(leg) is some(ride) and rides.can_share(ride.fixture, leg, ride.fans + [fan])
}

// A car with only its driver, and the driver's children.
pub fn Carpool.start(fixture: Fixture, driver: Fan) -> Carpool fails Misfit {
  claim succeeds == can_drive(fixture, driver)
  claim if succeeds {
    result.driver == driver and result.is_for(fixture) and every leg: Leg {
      result.aboard(leg) == if driver.wants(leg) { [driver] } else { [] }
    }
  }

  if driver.offered_car() is none { fail Misfit.no_car }
  out = if driver.wants(:out) { some(Ride.of(fixture, :out, [driver])) } else { none }
  home = if driver.wants(:home) { some(Ride.of(fixture, :home, [driver])) } else { none }
  Carpool { driver, out, home }
}

pub fn Carpool.can_start(fixture: Fixture, driver: Fan) -> Bool {
  claim result == can_drive(fixture, driver)

  _ = Carpool.start(fixture, driver) catch _ { return false }
  true
}

pub fn Carpool.ride(self, leg: Leg) -> read Ride? {
  match leg {
    :out => @out
    :home => @home
  }
}

// The adults who are in the car on this leg, with the driver first.
pub fn Carpool.aboard(self, leg: Leg) -> [Fan] {
  if @ride(leg) is some(ride) { ride.fans } else { [] }
}

pub fn Carpool.carries(self, leg: Leg, id: FanId) -> Bool { @aboard(leg).any(fan => fan.id == id) }

pub fn Carpool.with_fan(self, leg: Leg, fan: Fan) -> Carpool fails Misfit {
  claim succeeds == @can_take(leg, fan)
  claim if succeeds {
    every fixture: Fixture { result.is_for(fixture) == @is_for(fixture) }
  }

  // Taking someone in never makes room for anyone else.
  claim if succeeds { has_no_more_room(self, result) }
  claim if succeeds {
    result.driver == @driver
      and is_permutation(result.aboard(leg), @aboard(leg) + [fan])
      and every other: Leg { other == leg or result.aboard(other) == @aboard(other) }
  }

  ride = (@ride(leg) else fail Misfit.no_car).with_fan(fan)
  prove every other: Fan {
    if rides.can_share(ride.fixture, leg, ride.fans + [other]) { @can_take(leg, other) }
  } by {
    rides.fewer_can_share(ride.fixture, leg, @aboard(leg) + [other], fan, ride.fans + [other])
  }

  match leg {
    :out => Carpool { ..self, out: ride }
    :home => Carpool { ..self, home: ride }
  }
}

pub spec fn has_no_more_room(before: Carpool, after: Carpool) -> Bool {
  after.driver == before.driver and every leg: Leg {
    every fan: Fan { before.can_take(leg, fan) or not after.can_take(leg, fan) }
  }
}

pub fn Carpool.meters(self) -> Int { (@out?.meters else 0) + (@home?.meters else 0) }

// The adults who are in the car on either leg, once each, with the driver first.
pub fn Carpool.everyone(self) -> List<Fan> {
  claim every id: FanId {
    result.count(fan => fan.id == id)
      == if @carries(:out, id) or @carries(:home, id) { 1 } else { 0 }
  }

  claim every fan in result { @aboard(:out).has(fan) or @aboard(:home).has(fan) }
  claim result.is_empty() or result[0] == @driver

  home_only = @aboard(:home).filter(fan => not @carries(:out, fan.id))
  prove every id: FanId {
    @aboard(:out).count(fan => fan.id == id) == (if @carries(:out, id) { 1 } else { 0 })
      and home_only.count(fan => fan.id == id)
        == (if @carries(:home, id) and not @carries(:out, id) { 1 } else { 0 })
  } by {
    is_listed_once(home_only, id)
  }

  @aboard(:out) + home_only
}

proof fn is_listed_once(fans: [Fan], id: FanId) {
  require fans.all_distinct(fan => fan.id)
  claim fans.count(fan => fan.id == id) == if fans.any(fan => fan.id == id) { 1 } else { 0 }

  if fans.size > 0 { is_listed_once(fans[..fans.size - 1], id) }
}

pub fn Carpool.gives_a_lift(self) -> Bool {
  claim result == (@aboard(:out).size > 1 or @aboard(:home).size > 1)

  @everyone().size > 1
}
