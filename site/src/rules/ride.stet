// One car's trip in one direction.
import ./fan { Fan, FanId, Leg }
import ./fixture { Fixture }
import ./route

part ride_proofs

// Why some fans can't share a car, in the order in which that's checked.
pub type Misfit = no_car | already_seated | too_few_seats | leaving_times | not_ready | too_far

// `fans` is a route, so it begins with the driver. `times` has the minute at which the car is at
// each one's home, and `at_ground` is when it reaches or leaves the ground.
pub type Ride {
  pub readonly fixture: Fixture,
  pub readonly leg: Leg,
  pub readonly fans: List<Fan>,
  pub readonly times: List<Int>,
  pub readonly at_ground: Int,
  pub readonly meters: Int,
  pub readonly detour_meters: Int,
}
  claim @fans.size > 0 and @times.size == @fans.size
  claim @fans.all_distinct(fan => fan.id)
  // The distances are those of this route, and the detour is what it adds to the driver's own way.
  claim @meters == route.length(@fixture, @fans) + @fixture.road_km * 1000
  claim @detour_meters == route.length(@fixture, @fans) - route.length(@fixture, @fans[..1])
  // So are the times, which run back from the arrival, or on from when the car leaves the ground.
  claim if @leg == :out { @at_ground == @fixture.kickoff - @fixture.minutes_early }
  claim every stop, minute in @times {
    drive = route.duration(@fixture, @fans[stop..])
    minute == if @leg == :out { @at_ground - drive } else { @at_ground + drive }
  }
  // The driver has offered a car, with a seat for every adult and child, and accepts the detour.
  claim @fans[0].car is some(car)
    and car.is_offered
    and @fans.sum(fan => 1 + fan.children.count(child => child.is_coming)) <= car.seats
    and @detour_meters <= car.detour_km * 1000
  // Nobody is collected before they're ready.
  claim if @leg == :out {
    every stop, fan in @fans {
      if fan.ready_at is some(ready) { ready <= @times[stop] }
    }
  }
  // No other order that keeps to everyone's times is shorter.
  claim every order: List<Fan> {
    if route.is_order_for(@fixture, @leg, @fans, order) {
      route.length(@fixture, @fans) <= route.length(@fixture, order)
    }
  }
  // The car leaves the ground as soon as the last of them is willing.
  claim if @leg == :home {
    any fan in @fans {
      @at_ground == @fixture.kickoff + @fixture.match_minutes + fan.leaving.earliest
    }
  }
  // Nobody leaves the ground sooner or later than they said they would.
  claim if @leg == :home {
    every fan in @fans {
      fan.leaving.earliest
        <= @at_ground - (@fixture.kickoff + @fixture.match_minutes)
        <= fan.leaving.latest
    }
  }

// `can_share` asks for no more than a Ride's own rules do, so it can't hide a needless refusal.
pub proof fn any_ride_is_allowed(ride: Ride) {
  require ride.fans[0].is_coming()
  claim can_share(ride.fixture, ride.leg, ride.fans)
}

// Whether these fans, of whom the first drives, could make this trip together and break no rule.
pub spec fn can_share(fixture: Fixture, leg: Leg, fans: [Fan]) -> Bool {
  opaque

  if fans.size == 0 or not fans[0].is_coming() { return false }
  car = fans[0].car else return false
  car.is_offered
    and fans.all_distinct(fan => fan.id)
    and fans.sum(fan => 1 + fan.children.count(child => child.is_coming)) <= car.seats
    and (leg == :out or can_leave_together(fans))
    and any order: List<Fan> { is_within_detour(fixture, leg, fans, order, car.detour_km) }
}

spec fn can_leave_together(fans: [Fan]) -> Bool {
  every one in fans {
    every other in fans { one.leaving.earliest <= other.leaving.latest }
  }
}

spec fn is_within_detour(fixture: Fixture, leg: Leg, fans: [Fan], order: [Fan], km: Int) -> Bool {
  route.is_order_for(fixture, leg, fans, order)
    and route.length(fixture, order) - route.length(fixture, fans[..1]) <= km * 1000
}

// The best ride for these fans, of whom the first drives.
pub fn Ride.of(fixture: Fixture, leg: Leg, fans: [Fan]) -> Ride fails Misfit {
  require fans.size > 0
  claim succeeds == can_share(fixture, leg, fans) by { unfold can_share }
  claim if succeeds {
    result.fixture == fixture
      and result.leg == leg
      and result.fans[0] == fans[0]
      and is_permutation(result.fans, fans)
  }

  car = fans[0].offered_car() else fail Misfit.no_car
  if any at, fan in fans { fans[..at].any(other => other.id == fan.id) } {
    fail Misfit.already_seated
  }

  if fans.sum(fan => fan.heads()) > car.seats { fail Misfit.too_few_seats }
  at_ground = match leg {
    :out => fixture.arrival()
    :home => fixture.full_time() + (shared_wait(fans) else fail Misfit.leaving_times)
  }

  stops = route.shortest(fixture, leg, fans) else fail Misfit.not_ready
  town_meters = route.town_meters(fixture, stops)
  detour_meters = town_meters - route.town_meters(fixture, fans[..1])
  if detour_meters > car.detour_km * 1000 { fail Misfit.too_far }

  times = route.minutes_from_ground(fixture, stops)
    .map(minutes => if leg == :out { at_ground - minutes } else { at_ground + minutes })
  meters = town_meters + fixture.road_km * 1000
  Ride { fixture, leg, fans: stops, times, at_ground, meters, detour_meters }
}

// The soonest after full time that all of these fans are willing to leave.
fn shared_wait(fans: [Fan]) -> Int? {
  require fans.size > 0
  claim (result is not none) == can_leave_together(fans)
  claim if result is some(wait) {
    fans.any(fan => fan.leaving.earliest == wait)
      and fans.all(fan => fan.leaving.earliest <= wait <= fan.leaving.latest)
  }

  wait = try fans.map(fan => fan.leaving.earliest).max()
  if fans.all(fan => wait <= fan.leaving.latest) { wait } else { none }
}

pub fn Ride.with_fan(self, fan: Fan) -> Ride fails Misfit { Ride.of(@fixture, @leg, @fans + [fan]) }

pub fn Ride.driver(self) -> read Fan { @fans[0] }

pub fn Ride.heads(self) -> Int { @fans.sum(fan => fan.heads()) }

pub fn Ride.seats(self) -> Int { @driver().car?.seats else panic("a ride's driver has a car") }

pub data Stop { fan: Fan, minute: Int, is_driver: Bool }

// The homes, in the order in which the car reaches them.
pub fn Ride.stops(self) -> List<Stop> {
  claim result.size == @fans.size and every reached, stop in result {
    at = if @leg == :out { reached } else { @fans.size - 1 - reached }
    stop == Stop { fan: @fans[at], minute: @times[at], is_driver: at == 0 }
  }

  stops = List.filled_by(@fans.size, at => Stop {
    fan: @fans[at],
    minute: @times[at],
    is_driver: at == 0,
  })

  if @leg == :out { stops } else { stops.reversed() }
}

// Counts from 1, for the first passenger's home that the car reaches.
pub fn Ride.stop_number(self, id: FanId) -> Int? {
  at = try @fans.find_where(fan => fan.id == id)
  if @leg == :out { at } else { @fans.size - at }
}
