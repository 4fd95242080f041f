// The facts that the search needs, worked out once. Here a fan is known by their position in the
// list of those who are coming.
import ../carpool { Carpool }
import ../fan { Fan, FanId, Leg }
import ../fixture { Fixture }
import ../plan { Booking, Plan }
import ../ride { Ride }
import ../route

pub data Party {
  fan: Fan,
  heads: Int,
  legs: List<Leg>,
  can_drive: Bool,
  // How many more times they've driven than the driver who has driven least.
  extra_drives: Int,
  is_pinned_driver: Bool,
  is_seated: Bool,
  // For each leg, the driver that they go with now, or whose pinned car is keeping their place.
  booked: List<Int?>,
  // For each leg, the drivers who could take them if they took nobody else.
  carriers: List<List<Int>>,
}

pub type Puzzle {
  pub readonly parties: List<Party>,
  // Whether someone whose place is only being kept may be asked to drive.
  pub kept_places_give_way: Bool = false,
  pub readonly fixture: Fixture,
  distances: List<List<Int>>,
}

pub fn Puzzle.new(fixture: Fixture, fans: [Fan], bookings: [Booking], pinned: [FanId]) -> Puzzle {
  coming = fans.filter(fan => fan.is_coming())
  plan = Plan.from_bookings(fixture, fans, bookings)
  fewest_drives =
    coming.filter(fan => Carpool.can_start(fixture, fan)).map(fan => fan.drives).min() else 0
  var parties = coming.map(fan => {
    booking = if plan.is_seated(fan.id) {
      plan.booking_of(fan.id)
    } else {
      bookings.first_where(it => it.fan == fan.id) else Booking { fan: fan.id }
    }

    Party {
      fan,
      heads: fan.heads(),
      legs: Leg.all.filter(leg => fan.wants(leg)),
      can_drive: Carpool.can_start(fixture, fan),
      extra_drives: fan.drives - fewest_drives,
      is_pinned_driver: pinned.has(fan.id) and plan.cars.any(car => car.driver.id == fan.id),
      is_seated: plan.is_seated(fan.id),
      booked: Leg.all.map(leg => coming.find_where(other => other.id == booking.driver(leg))),
      carriers: [],
    }
  })

  for at in 0..parties.size {
    parties[at].carriers = Leg.all.map(leg => carriers(fixture, parties, leg, at))
  }

  spots = coming.map(fan => fan.home) + [fixture.road_out]
  distances = spots.map(from => spots.map(to => fixture.meters(from, to)))
  Puzzle { parties, fixture, distances }
}

// The pinned car that a party has to stay in on this leg, if there is one.
fn pinned_car(parties: [Party], leg: Leg, party: Int) -> Int? {
  driver = try parties[party].booked[Int(leg)]
  if parties[driver].is_pinned_driver { driver } else { none }
}

// A pinned car carries just those who are booked in it, and nobody else may carry them.
fn carriers(fixture: Fixture, parties: [Party], leg: Leg, party: Int) -> List<Int> {
  if pinned_car(parties, leg, party) is some(driver) { return [driver] }
  var found = List<Int>()
  for at, other in parties {
    if at == party or not other.can_drive or other.is_pinned_driver { continue }
    if not other.fan.wants(leg) { continue }
    _ = Ride.of(fixture, leg, [other.fan, parties[party].fan]) catch _ { continue }
    found.push(at)
  }

  found
}

pub fn Puzzle.everyone(self) -> List<Int> { List.filled_by(@parties.size, party => party) }

pub fn Puzzle.is_pinned(self, party: Int) -> Bool {
  Leg.all.any(leg => pinned_car(@parties, leg, party) is not none)
}

// Whether this party could drive, and has a place in a pinned car that's only being kept.
pub fn Puzzle.is_kept_driver(self, party: Int) -> Bool {
  @parties[party].can_drive and not @parties[party].is_seated and @is_pinned(party)
}

// Whether the search is free to make this party drive, or to stop them.
pub fn Puzzle.is_spare_driver(self, party: Int) -> Bool {
  (@parties[party].can_drive and not @is_pinned(party))
    or (@kept_places_give_way and @is_kept_driver(party))
}

pub fn Puzzle.meters_between(self, from: Int, to: Int) -> Int { @distances[from][to] }

fn Puzzle.hop_meters(self, stops: [Int], from: Int) -> Int {
  @distances[stops[from]][stops.get(from + 1) else @parties.size]
}

pub fn Puzzle.town_meters(self, stops: [Int]) -> Int {
  var meters = 0
  for from in 0..stops.size { meters += @hop_meters(stops, from) }
  meters
}

// A place in a route for one more stop.
pub data Opening { driver: Int, position: Int, extra_meters: Int }

// This is a quick version of `Ride.with_fan`, which leaves the other stops in their order. With
// `takes_first`, it settles for the earliest place in the route that works.
pub fn Puzzle.best_opening(
  self,
  leg: Leg,
  stops: [Int],
  party: Int,
  takes_first: Bool,
) -> Opening? {
  car = try @parties[stops[0]].fan.car
  if stops.sum(stop => @parties[stop].heads) + @parties[party].heads > car.seats { return none }
  if leg == :home and not stops.all(stop => @can_leave_together(stop, party)) { return none }

  var spare_meters = car.detour_km * 1000 + @town_meters(stops[..1]) - @town_meters(stops)
  var best: Opening? = none
  for position in 1..=stops.size {
    (before, after) = (stops[position - 1], stops.get(position) else @parties.size)
    extra_meters = @distances[before][party] + @distances[party][after] - @distances[before][after]
    if extra_meters > spare_meters { continue }
    if leg == :out and not @are_ready(stops[..position] + [party] + stops[position..]) { continue }
    best = Opening { driver: stops[0], position, extra_meters }
    if takes_first { break }
    spare_meters = extra_meters - 1
  }

  best
}

fn Puzzle.can_leave_together(self, one: Int, other: Int) -> Bool {
  first = @parties[one].fan.leaving
  second = @parties[other].fan.leaving
  first.earliest <= second.latest and second.earliest <= first.latest
}

fn Puzzle.are_ready(self, stops: [Int]) -> Bool {
  var minute = @fixture.arrival() - @fixture.road_minutes
  for from in reverse 0..stops.size {
    minute -= route.hop_minutes(@hop_meters(stops, from))
    if not @parties[stops[from]].fan.is_ready_at(minute) { return false }
  }

  true
}
