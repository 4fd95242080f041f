// Why the search for a route misses nothing. It all rests on one fact: leaving out some stops never
// makes a route longer or slower.
part of route

proof fn no_short_cuts(fixture: Fixture, start: Spot, stop: Spot, end: Spot) {
  spec (direct, first, second) =
    (distance(fixture, start, end), distance(fixture, start, stop), distance(fixture, stop, end))
  claim direct <= first + second
  claim hop_time(direct) <= hop_time(first) + hop_time(second)

  sketch.no_short_cuts(start, stop, end)
}

// What putting one stop in front of a route does to it.
proof fn first_stop(fixture: Fixture, leg: Leg, fan: Fan, rest: [Fan]) {
  spec hop = distance(fixture, fan.home, start_of(fixture, rest))
  claim length(fixture, [fan] + rest) == hop + length(fixture, rest)
  claim duration(fixture, [fan] + rest) == hop_time(hop) + duration(fixture, rest)
  claim is_timely(fixture, leg, [fan] + rest)
    == (is_in_time(fixture, leg, fan, duration(fixture, [fan] + rest))
      and is_timely(fixture, leg, rest))
}

spec fn is_in_time(fixture: Fixture, leg: Leg, fan: Fan, minutes: Int) -> Bool {
  leg == :home
    or if fan.ready_at is some(ready) {
      ready <= fixture.kickoff - fixture.minutes_early - minutes
    } else {
      true
    }
}

pub spec fn is_as_good(fixture: Fixture, leg: Leg, fewer: [Fan], more: [Fan]) -> Bool {
  length(fixture, fewer) <= length(fixture, more)
    and duration(fixture, fewer) <= duration(fixture, more)
    and (is_timely(fixture, leg, fewer) or not is_timely(fixture, leg, more))
}

pub proof fn without_stop(fixture: Fixture, leg: Leg, route: [Fan], stop: Int) {
  require 1 <= stop < route.size
  claim is_as_good(fixture, leg, route.without(stop), route)

  (first, rest) = (route[0], route[1..])
  first_stop(fixture, leg, first, rest)
  first_stop(fixture, leg, first, rest.without(stop - 1))
  if stop == 1 {
    no_short_cuts(fixture, first.home, route[1].home, start_of(fixture, rest.without(0)))
  } else {
    without_stop(fixture, leg, rest, stop - 1)
  }
}

proof fn without_stops_up_to(fixture: Fixture, leg: Leg, route: [Fan], last: Int) {
  require 0 <= last < route.size
  decreases last
  claim is_as_good(fixture, leg, [route[0]] + route[last + 1..], route)

  if last > 0 {
    fewer = route.without(last)
    without_stop(fixture, leg, route, last)
    without_stops_up_to(fixture, leg, fewer, last - 1)
  }
}

spec fn is_tail(fixture: Fixture, leg: Leg, stops: [Fan], tail: Tail) -> Bool {
  tail.start == start_of(fixture, stops)
    and tail.meters == length(fixture, stops)
    and tail.minute == fixture.kickoff - fixture.minutes_early - duration(fixture, stops)
    and is_timely(fixture, leg, stops)
}

// The orders that a search up to `last` has to cover.
spec fn is_option(fixture: Fixture, leg: Leg, route: [Fan], last: Int, order: [Fan]) -> Bool {
  opaque

  claim if result { 0 <= last < route.size and order.size == route.size }

  0 <= last < route.size
    and is_order_for(fixture, leg, route, order)
    and order[last + 1..] == route[last + 1..]
}

spec fn is_no_longer(fixture: Fixture, best: Found?, order: [Fan]) -> Bool {
  best is some(found) and found.meters <= length(fixture, order)
}

spec fn improves(fixture: Fixture, leg: Leg, route: [Fan], before: Found?, after: Found?) -> Bool {
  after is some(found)
    and is_order_for(fixture, leg, route, found.route)
    and found.meters == length(fixture, found.route)
    and found.meters <= (before?.meters else found.meters)
}

// The minutes from this fan's home to the ground, if the car goes on by `rest`.
spec fn duration_from(fixture: Fixture, fan: Fan, rest: [Fan]) -> Int {
  hop_time(distance(fixture, fan.home, start_of(fixture, rest))) + duration(fixture, rest)
}

// No option is shorter or quicker than going straight from the driver's home to the tail.
proof fn straight_is_best(fixture: Fixture, leg: Leg, route: [Fan], last: Int) {
  require 0 <= last < route.size

  spec rest = route[last + 1..]
  claim every order: List<Fan> {
    if is_option(fixture, leg, route, last, order) {
      distance(fixture, route[0].home, start_of(fixture, rest)) + length(fixture, rest)
          <= length(fixture, order)
        and is_in_time(fixture, leg, route[0], duration_from(fixture, route[0], rest))
    }
  } by {
    without_stops_up_to(fixture, leg, order, last)
  }
}

// The options that call at this stop just before the tail are those of the next search down.
proof fn options_with_stop(fixture: Fixture, leg: Leg, route: [Fan], last: Int, stop: Int) {
  require 1 <= stop <= last < route.size
  claim every order: List<Fan> {
    if is_option(fixture, leg, route, last, order) and order[last] == route[stop] {
      is_in_time(fixture, leg, route[stop], duration_from(fixture, route[stop], route[last + 1..]))
        and is_option(fixture, leg, route.swapped(stop, last), last - 1, order)
    }
  }
}

// Every option has one of the remaining stops just before the tail, so the loop covers them all.
proof fn some_stop_is_last(fixture: Fixture, leg: Leg, route: [Fan], last: Int) {
  require 1 <= last < route.size
  claim every order: List<Fan> {
    if is_option(fixture, leg, route, last, order) { route[1..last + 1].has(order[last]) }
  } by {
    prove order == [route[0]] + order[1..last + 1] + route[last + 1..]
    permutation_count_of(order, route, order[last])
  }
}
