// Finds who would have to be told of a draft. That depends on the times, so it asks for each trip's
// real route, and remembers the answer.
import ../arrangements { Arrangements, Seat, Told, is_news }
import ../fan { Leg }
import ../ride { Ride }
import ./draft { Draft }
import ./puzzle { Puzzle }

data Trip { stops: List<Int>, with_news: List<Int> }

pub type CallFinder {
  told: List<Arrangements>,
  // By leg and then by party, the driver that they were told of, if that driver is still coming.
  pub readonly told_drivers: List<List<Int?>>,
  trips: Map<(Leg, List<Int>), Trip> = Map(),
}

pub fn CallFinder.new(puzzle: Puzzle, record: Told) -> CallFinder {
  told = puzzle.parties.map(party => record.to(party.fan.id))
  told_drivers = Leg.all.map(leg => {
    told.map(it => puzzle.parties.find_where(party => party.fan.id == it.seat(leg)?.driver))
  })

  CallFinder { told, told_drivers }
}

// Says for each party whether they'd be listed, and puts the draft's stops in their real order.
pub fn CallFinder.listed(edit self, puzzle: Puzzle, edit draft: Draft) -> List<Bool> {
  var is_listed = List.filled(@told.size, false)
  for leg in Leg.all {
    for party in 0..@told.size {
      driver = draft.driver(leg, party)
      if driver is none and @told[party].seat(leg) is not none { is_listed[party] = true }
      if driver != party { continue }
      trip = @trip(puzzle, leg, [party] + draft.stops(leg, party)[1..].sorted())
      for aboard in trip.with_news { is_listed[aboard] = true }
      draft.reorder(leg, trip.stops)
    }
  }

  is_listed
}

fn CallFinder.trip(edit self, puzzle: Puzzle, leg: Leg, take aboard: List<Int>) -> Trip {
  if @trips.get((leg, aboard)) is some(known) { return known }
  ride = Ride.of(puzzle.fixture, leg, aboard.map(party => puzzle.parties[party].fan)) catch _ {
    panic("a draft's routes keep the rules")
  }

  stops = ride.fans.filter_map(fan => aboard.first_where(it => puzzle.parties[it].fan.id == fan.id))
  var trip = Trip { stops, with_news: [] }
  for stop, party in stops {
    if is_news(@told[party].seat(leg), Seat.of(ride, stop)) { trip.with_news.push(party) }
  }

  @trips[(leg, aboard)] = trip
  trip
}
