// Distances, times and the order of the stops.
//
// A route is a list of fans that starts at the driver's home, and goes on from the last of them to
// the road out. On the way home it's driven backward.
import ./fan { Fan, Leg }
import ./fixture { Fixture }
import ./sketch { Spot }

const meters_a_minute = 600
const minutes_a_stop = 2

// The claims measure a route by the next few functions, which restate the README and never run.

spec fn start_of(fixture: Fixture, route: [Fan]) -> Spot {
  if route.size > 0 { route[0].home } else { fixture.road_out }
}

spec fn distance(fixture: Fixture, from: Spot, to: Spot) -> Int {
  opaque

  claim 0 <= result <= 1_000_000

  from.units_to(to) * fixture.map_km
}

// The meters from the first home, by way of the others, to the road out.
pub spec fn length(fixture: Fixture, route: [Fan]) -> Int {
  claim result >= 0

  if route.size == 0 { return 0 }
  distance(fixture, route[0].home, start_of(fixture, route[1..])) + length(fixture, route[1..])
}

// The minutes between the first home and the ground, at 36 km/h and two minutes a stop in town.
pub spec fn duration(fixture: Fixture, route: [Fan]) -> Int {
  if route.size == 0 { return fixture.road_minutes }
  hop = distance(fixture, route[0].home, start_of(fixture, route[1..]))
  (hop * 60).ceil_div(36_000) + 2 + duration(fixture, route[1..])
}

// The time for one hop in town, and for getting in or out of the car.
pub fn hop_minutes(meters: Int) -> Int { meters.ceil_div(meters_a_minute) + minutes_a_stop }

fn hop_meters(fixture: Fixture, route: [Fan], from: Int) -> Int {
  require 0 <= from < route.size
  claim result == distance(fixture, route[from].home, start_of(fixture, route[from + 1..]))

  fixture.meters(route[from].home, route.get(from + 1)?.home else fixture.road_out)
}

// The length of the part that's on the map.
pub fn town_meters(fixture: Fixture, route: [Fan]) -> Int {
  claim result == length(fixture, route)

  var meters = 0
  for stop in 0..route.size {
    invariant meters + length(fixture, route[stop..]) == length(fixture, route)

    meters += hop_meters(fixture, route, stop)
  }

  meters
}

// How long it takes between each stop and the ground.
pub fn minutes_from_ground(fixture: Fixture, route: [Fan]) -> List<Int> {
  claim result.size == route.size
  claim every stop in 0..route.size { result[stop] == duration(fixture, route[stop..]) }

  var minutes = List.filled(route.size, 0), total: Int = fixture.road_minutes
  for stop in reverse 0..route.size {
    invariant total == duration(fixture, route[stop..])
    invariant every later in stop..route.size {
      minutes[later] == duration(fixture, route[later..])
    }

    total += hop_minutes(hop_meters(fixture, route, stop))
    minutes[stop] = total
  }

  minutes
}

// The shortest route through these homes that collects nobody before they're ready, if there is
// one. The driver comes first, and stays first.
pub fn shortest(fixture: Fixture, leg: Leg, fans: [Fan]) -> List<Fan>? {
  require fans.size > 0
  claim if result is some(route) { is_permutation(route, fans) and route[0] == fans[0] }

  // Sorting settles any tie in the same way, whoever joined the car first.
  var route = [fans[0]] + fans[1..].sorted_by(fan => Int(fan.id))
  var best: Found? = none
  road = Tail {
    start: fixture.road_out,
    meters: 0,
    minute: fixture.arrival() - fixture.road_minutes,
  }

  search(fixture, leg, edit route, route.size - 1, road, edit best)
  best?.route
}

type Found { route: List<Fan>, meters: Int }

// The end of a route, from some stop to the road out, and when the car has to be at that stop.
type Tail { start: Spot, meters: Int, minute: Int }

fn Tail.after(self, fixture: Fixture, fan: Fan) -> Tail {
  hop = fixture.meters(fan.home, @start)
  Tail { start: fan.home, meters: @meters + hop, minute: @minute - hop_minutes(hop) }
}

// Tries each order of the stops up to `last`. It works back from the road out, since the times
// depend only on what comes later.
fn search(
  fixture: Fixture,
  leg: Leg,
  edit route: List<Fan>,
  last: Int,
  tail: Tail,
  edit best: Found?,
) {
  require 0 <= last < route.size
  claim route == old route
  claim best == old best
    or (best is some(found) and is_permutation(found.route, route) and found.route[0] == route[0])

  straight = tail.after(fixture, route[0])
  if best is some(found) and found.meters <= straight.meters { return }
  if leg == :out and not route[0].is_ready_at(straight.minute) { return }
  if last == 0 {
    best = Found { route, meters: straight.meters }
    return
  }

  for stop in 1..=last {
    longer = tail.after(fixture, route[stop])
    if leg == :out and not route[stop].is_ready_at(longer.minute) { continue }
    route.swap(stop, last)
    search(fixture, leg, edit route, last - 1, longer, edit best)
    route.swap(stop, last)
  }
}
