// Distances, times and the order of the stops.
//
// A route is a list of fans that starts at the driver's home, and goes on from the last of them to
// the road out. On the way home it's driven backward.
import ./fan { Fan, Leg }
import ./fixture { Fixture }
import ./sketch { Spot }

part route_proofs

const meters_a_minute = 600
const minutes_a_stop = 2

// The claims measure a route by the next few functions, which restate the README and never run.

spec fn start_of(fixture: Fixture, route: [Fan]) -> Spot {
  if route.size > 0 { route[0].home } else { fixture.road_out }
}

spec fn distance(fixture: Fixture, from: Spot, to: Spot) -> Int {
  opaque

  claim 0 <= result <= 1_000_000

  from.units_to(to) * fixture.map_km
}

// The meters from the first home, by way of the others, to the road out.
pub spec fn length(fixture: Fixture, route: [Fan]) -> Int {
  claim result >= 0

  if route.size == 0 { return 0 }
  distance(fixture, route[0].home, start_of(fixture, route[1..])) + length(fixture, route[1..])
}

// The minutes between the first home and the ground.
pub spec fn duration(fixture: Fixture, route: [Fan]) -> Int {
  if route.size == 0 { return fixture.road_minutes }
  hop = distance(fixture, route[0].home, start_of(fixture, route[1..]))
  hop_time(hop) + duration(fixture, route[1..])
}

// It's 36 km/h in town, rounded up to a minute, and two minutes a stop.
spec fn hop_time(meters: Int) -> Int { (meters * 60).ceil_div(36_000) + 2 }

// Whether the car can arrive on time without collecting anyone before they're ready.
pub spec fn is_timely(fixture: Fixture, leg: Leg, route: [Fan]) -> Bool {
  leg == :home or every stop, fan in route {
    if fan.ready_at is some(ready) {
      ready <= fixture.kickoff - fixture.minutes_early - duration(fixture, route[stop..])
    }
  }
}

// Whether this is a timely route through just these fans, which starts with the same driver.
pub spec fn is_order_for(fixture: Fixture, leg: Leg, fans: [Fan], order: [Fan]) -> Bool {
  fans.size > 0
    and is_permutation(order, fans)
    and order[0] == fans[0]
    and is_timely(fixture, leg, order)
}

// The time for one hop in town, and for getting in or out of the car.
pub fn hop_minutes(meters: Int) -> Int { meters.ceil_div(meters_a_minute) + minutes_a_stop }

fn hop_meters(fixture: Fixture, route: [Fan], from: Int) -> Int {
  require 0 <= from < route.size
  claim result == distance(fixture, route[from].home, start_of(fixture, route[from + 1..]))

  fixture.meters(route[from].home, route.get(from + 1)?.home else fixture.road_out)
}

// The length of the part that's on the map.
pub fn town_meters(fixture: Fixture, route: [Fan]) -> Int {
  claim result == length(fixture, route)

  var meters = 0
  for stop in 0..route.size {
    invariant meters + length(fixture, route[stop..]) == length(fixture, route)

    meters += hop_meters(fixture, route, stop)
  }

  meters
}

// How long it takes between each stop and the ground.
pub fn minutes_from_ground(fixture: Fixture, route: [Fan]) -> List<Int> {
  claim result.size == route.size
  claim every stop in 0..route.size { result[stop] == duration(fixture, route[stop..]) }

  var minutes = List.filled(route.size, 0), total: Int = fixture.road_minutes
  for stop in reverse 0..route.size {
    invariant total == duration(fixture, route[stop..])
    invariant every later in stop..route.size {
      minutes[later] == duration(fixture, route[later..])
    }

    total += hop_minutes(hop_meters(fixture, route, stop))
    minutes[stop] = total
  }

  minutes
}

// The shortest route through these homes that collects nobody before they're ready, if there is
// one. The driver comes first, and stays first.
pub fn shortest(fixture: Fixture, leg: Leg, fans: [Fan]) -> List<Fan>? {
  require fans.size > 0
  claim if result is some(route) { is_order_for(fixture, leg, fans, route) }
  claim every order: List<Fan> {
    if is_order_for(fixture, leg, fans, order) {
      result is some(route) and length(fixture, route) <= length(fixture, order)
    }
  }

  // Sorting settles any tie in the same way, whoever joined the car first.
  var route = [fans[0]] + fans[1..].sorted_by(fan => Int(fan.id))
  var best: Found? = none
  road = Tail {
    start: fixture.road_out,
    meters: 0,
    minute: fixture.arrival() - fixture.road_minutes,
  }

  search(fixture, leg, edit route, route.size - 1, road, edit best)
  best?.route
}

type Found { route: List<Fan>, meters: Int }

// The end of a route, from some stop to the road out, and when the car has to be at that stop.
type Tail { start: Spot, meters: Int, minute: Int }

fn Tail.after(self, fixture: Fixture, fan: Fan) -> Tail {
  spec meters = distance(fixture, fan.home, @start)
  claim result.start == fan.home and result.meters == @meters + meters
  claim result.minute == @minute - hop_time(meters)

  hop = fixture.meters(fan.home, @start)
  Tail { start: fan.home, meters: @meters + hop, minute: @minute - hop_minutes(hop) }
}

// Tries each order of the stops up to `last`. It works back from the road out, since the times
// depend only on what comes later.
fn search(
  fixture: Fixture,
  leg: Leg,
  edit route: List<Fan>,
  last: Int,
  tail: Tail,
  edit best: Found?,
) {
  require 0 <= last < route.size
  proved require is_tail(fixture, leg, route[last + 1..], tail)
  claim route == old route
  claim best == old best or improves(fixture, leg, route, old best, best)
  claim every order: List<Fan> {
    if is_option(fixture, leg, route, last, order) { is_no_longer(fixture, best, order) }
  }

  // Going straight from the driver's home to the tail is as short and as quick as any order can be.
  straight = tail.after(fixture, route[0])
  proof straight_is_best(fixture, leg, route, last)
  if best is some(found) and found.meters <= straight.meters { return }
  if leg == :out and not route[0].is_ready_at(straight.minute) { return }
  if last == 0 {
    best = Found { route, meters: straight.meters }
    return
  }

  for stop in 1..last + 1 {
    invariant route == old route
    invariant best == old best or improves(fixture, leg, route, old best, best)
    invariant every order: List<Fan> {
      if is_option(fixture, leg, route, last, order) and route[1..stop].has(order[last]) {
        is_no_longer(fixture, best, order)
      }
    }

    longer = tail.after(fixture, route[stop])
    proof options_with_stop(fixture, leg, route, last, stop)
    if leg == :out and not route[stop].is_ready_at(longer.minute) { continue }
    route.swap(stop, last)
    search(fixture, leg, edit route, last - 1, longer, edit best)
    route.swap(stop, last)
  }

  proof some_stop_is_last(fixture, leg, route, last)
}
