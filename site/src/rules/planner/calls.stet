// Finds who would have to be told of a draft. That depends on the times, and so on each trip's real
// route, which it remembers.
import ../arrangements { Arrangements, Told }
import ../fan { Leg }
import ../route
import ../telling { Aboard, must_tell }
import ./draft { Draft }
import ./puzzle { Puzzle }

// Finding the real route of a fuller car takes milliseconds, which is too long to do every round.
const most_stops_to_reorder = 6

data Trip { stops: List<Int>, to_tell: List<Int> }

pub type CallFinder {
  told: List<Arrangements>,
  // By leg and then by party, the driver that they were told of, if that driver is still coming.
  pub readonly told_drivers: List<List<Int?>>,
  real_trips: Map<(Leg, List<Int>), Trip> = Map(),
  guessed_trips: Map<(Leg, List<Int>), Trip> = Map(),
}

pub fn CallFinder.new(puzzle: Puzzle, record: Told) -> CallFinder {
  told = puzzle.parties.map(party => record.to(party.fan.id))
  told_drivers = Leg.all.map(leg => {
    told.map(it => puzzle.parties.find_where(party => party.fan.id == it.seat(leg)?.driver))
  })

  CallFinder { told, told_drivers }
}

// Says for each party whether they'd be listed, and puts the draft's stops in their real order.
// With `may_guess`, it takes the draft's word for the order in a very full car.
pub fn CallFinder.listed(
  edit self,
  puzzle: Puzzle,
  edit draft: Draft,
  may_guess: Bool,
) -> List<Bool> {
  var is_listed = List.filled(@told.size, false)
  for leg in Leg.all {
    for party in 0..@told.size {
      driver = draft.driver(leg, party)
      if driver is none and must_tell(puzzle.fixture, @told[party].seat(leg), none) {
        is_listed[party] = true
      }

      if driver != party { continue }
      trip = @trip(puzzle, leg, draft.stops(leg, party), may_guess)
      for aboard in trip.to_tell { is_listed[aboard] = true }
      draft.reorder(leg, trip.stops)
    }
  }

  is_listed
}

fn CallFinder.trip(edit self, puzzle: Puzzle, leg: Leg, stops: [Int], may_guess: Bool) -> Trip {
  aboard = (leg, [stops[0]] + stops[1..].sorted())
  if @real_trips.get(aboard) is some(known) { return known }
  if may_guess and stops.size > most_stops_to_reorder {
    order = (leg, copy stops)
    if @guessed_trips.get(order) is some(known) { return known }
    guessed = @in_order(puzzle, leg, stops)
    @guessed_trips[order] = guessed
    return guessed
  }

  shortest = route.shortest(puzzle.fixture, leg, stops.map(party => puzzle.parties[party].fan))
    else panic("a draft's own order keeps to everyone's times")
  real = @in_order(
    puzzle,
    leg,
    shortest.filter_map(fan => stops.first_where(it => puzzle.parties[it].fan.id == fan.id)),
  )

  @real_trips[aboard] = real
  real
}

fn CallFinder.in_order(self, puzzle: Puzzle, leg: Leg, stops: [Int]) -> Trip {
  fixture = puzzle.fixture
  fans = stops.map(party => puzzle.parties[party].fan)
  wait = fans.map(fan => fan.leaving.earliest).max() else panic("a car has a driver")
  minutes = route.minutes_from_ground(fixture, fans)
    .map(drive => if leg == :out { fixture.arrival() - drive } else { fixture.full_time() + wait })
  var to_tell = List<Int>()
  for stop, party in stops {
    now = Aboard { leg, route: fans, minutes, stop }
    if must_tell(fixture, @told[party].seat(leg), now) { to_tell.push(party) }
  }

  Trip { stops, to_tell }
}
