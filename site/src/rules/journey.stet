// Where the cars are on the map, minute by minute.
import ./fixture { Fixture }
import ./ride { Ride }
import ./sketch { Spot }

data Waypoint { minute: Int, spot: Spot }

pub data Position { x: F64, y: F64 }

// In the order in which they're passed.
fn waypoints(fixture: Fixture, ride: Ride) -> List<Waypoint> {
  homes = ride.stops().map(stop => Waypoint { minute: stop.minute, spot: stop.fan.home })
  match ride.leg {
    :out =>
      homes + [Waypoint { minute: ride.at_ground - fixture.road_minutes, spot: fixture.road_out }]
    :home =>
      [Waypoint { minute: ride.at_ground + fixture.road_minutes, spot: fixture.road_out }] + homes
  }
}

// It's none before the car has set off or reached the map, and after it has parked or left.
pub fn position(fixture: Fixture, ride: Ride, minute: F64) -> Position? {
  points = waypoints(fixture, ride)
  for next in 1..points.size {
    (from, to) = (points[next - 1], points[next])
    if not (F64(from.minute) <= minute <= F64(to.minute)) { continue }
    part = (minute - F64(from.minute)) / F64(to.minute - from.minute)
    return Position {
      x: F64(from.spot.x) + part * F64(to.spot.x - from.spot.x),
      y: F64(from.spot.y) + part * F64(to.spot.y - from.spot.y),
    }
  }

  none
}

// From just before the first car moves on the map, until just after the last has finished.
pub fn span(fixture: Fixture, rides: [Ride]) -> (Int, Int)? {
  minutes = rides.flat_map(ride => waypoints(fixture, ride)).map(point => point.minute)
  ((try minutes.min()) - 1, (try minutes.max()) + 1)
}

// How many people's homes the cars have reached.
pub fn people_reached(rides: [Ride], minute: F64) -> Int {
  rides
    .flat_map(ride => ride.stops())
    .filter(stop => F64(stop.minute) <= minute)
    .sum(stop => stop.fan.heads())
}
