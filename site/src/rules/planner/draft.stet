// A plan in the making, which is quick to change and to price.
import random { Rng }
import ../fan { Leg }
import ../plan { Booking, Plan }
import ./puzzle { Opening, Puzzle }

// Every price is in meters of driving. Seating people comes before all else, and above all those in
// pinned cars. Next, nobody should give up a kept place or lose a seat. Then come fewer cars and
// fairer turns, and last of all shorter detours.
const price_of_breaking_a_pin = 1_000_000_000_000_000
pub const price_of_a_person_left = 1_000_000_000_000
const price_of_a_kept_place_given_up = 30_000_000_000
const price_of_a_seat_taken_away = 1_000_000_000
const price_of_a_car = 200_000
const price_of_an_earlier_drive = 40_000
const price_of_a_changed_seat = 2500
const price_of_two_drivers = 2000

const chance_to_stray = 0.15

// Both lists go by leg, and then by party. A party who isn't driving has an empty route.
pub type Draft { routes: List<List<List<Int>>>, drivers: List<List<Int?>> }

pub fn Draft.of(puzzle: Puzzle, plan: Plan) -> Draft {
  size = puzzle.parties.size
  var draft = Draft {
    routes: Leg.all.map(_ => List.filled(size, List<Int>())),
    drivers: Leg.all.map(_ => List.filled_by(size, _ => none)),
  }

  for car in plan.cars {
    for leg in Leg.all {
      stops =
        car.aboard(leg).filter_map(fan => puzzle.parties.find_where(it => it.fan.id == fan.id))
      for position, party in stops { draft.put(leg, stops[0], position, party) }
    }
  }

  draft
}

pub fn Draft.put(edit self, leg: Leg, driver: Int, position: Int, party: Int) {
  @routes[Int(leg)][driver].insert(position, party)
  @drivers[Int(leg)][party] = driver
}

pub fn Draft.driver(self, leg: Leg, party: Int) -> Int? { @drivers[Int(leg)][party] }

pub fn Draft.stops(self, leg: Leg, driver: Int) -> [Int] { @routes[Int(leg)][driver] }

// These have to be the stops that the first of them makes already.
pub fn Draft.reorder(edit self, leg: Leg, stops: [Int]) { @routes[Int(leg)][stops[0]] = stops }

pub fn Draft.is_seated(self, party: Int) -> Bool {
  @driver(:out, party) is not none or @driver(:home, party) is not none
}

pub fn Draft.is_driving(self, party: Int) -> Bool {
  @driver(:out, party) == party or @driver(:home, party) == party
}

pub fn Draft.people_left(self, puzzle: Puzzle) -> Int {
  puzzle.everyone().filter(party => not @is_seated(party)).sum(party => puzzle.parties[party].heads)
}

// Takes a party out of the plan, and with a driver go all of their passengers.
pub fn Draft.remove(edit self, party: Int) {
  passengers = Leg.all.flat_map(leg => @stops(leg, party).filter(stop => stop != party))
  for passenger in passengers { @unseat(passenger) }
  @unseat(party)
}

fn Draft.unseat(edit self, party: Int) {
  for leg in Leg.all {
    driver = @drivers[Int(leg)][party].take() else continue
    @routes[Int(leg)][driver].retain(stop => stop != party)
  }
}

pub fn Draft.start_car(edit self, puzzle: Puzzle, driver: Int) {
  @remove(driver)
  for leg in puzzle.parties[driver].legs { @put(leg, driver, 0, driver) }
}

// Given a `last_resort`, it strays from the cheapest choice, both of the car and of the place in
// its route.
pub fn Draft.best_opening(
  self,
  puzzle: Puzzle,
  leg: Leg,
  party: Int,
  last_resort: Int? = none,
) -> Opening? {
  var best: Opening? = none, lowest = Int.max_value()
  for driver in puzzle.parties[party].carriers[Int(leg)] {
    stops = @stops(leg, driver)
    if stops.is_empty() { continue }
    opening = puzzle.best_opening(leg, stops, party, last_resort is not none) else continue
    var price = opening.extra_meters + change_price(puzzle, leg, party, driver)
    if leg == :home and @driver(:out, party) != driver { price += price_of_two_drivers }
    if driver == last_resort { price += price_of_a_car }
    if price < lowest { (best, lowest) = (opening, price) }
  }

  best
}

// Seats a party on all of their legs in cars that are already going, or else on none.
pub fn Draft.seat_by(
  edit self,
  puzzle: Puzzle,
  party: Int,
  choose: fn(Draft, Leg) -> Opening?,
) -> Bool {
  for leg in puzzle.parties[party].legs {
    opening = choose(self, leg) else {
      @unseat(party)
      return false
    }

    @put(leg, opening.driver, opening.position, party)
  }

  true
}

// The same, in the cheapest cars. The cheapest choice can block a later party, whichever of them
// goes first, so it strays now and then.
pub fn Draft.seat(edit self, puzzle: Puzzle, party: Int, edit rng: Rng) -> Bool {
  @seat_by(puzzle, party, (draft, leg) => {
    last_resort = if rng.chance(chance_to_stray) {
      rng.choice(puzzle.parties[party].carriers[Int(leg)])
    } else {
      none
    }

    draft.best_opening(puzzle, leg, party, last_resort: last_resort)
  })
}

// Seats a party by calling up a driver for each leg that has no room, who may be the party itself.
pub fn Draft.with_more_cars(self, puzzle: Puzzle, party: Int, edit rng: Rng) -> Draft? {
  var larger = self
  for leg in puzzle.parties[party].legs {
    if larger.best_opening(puzzle, leg, party) is not none { continue }
    resting = (puzzle.parties[party].carriers[Int(leg)] + [party]).filter(
      driver => puzzle.is_spare_driver(driver) and not larger.is_driving(driver)
    )

    // The cheaper of two picks leans toward those whose turn it is, without ruling out the rest.
    driver = try rng.sample(resting, 2).min_by(it => car_price(puzzle, it))
    larger.start_car(puzzle, driver)
    if driver == party { return larger }
  }

  if larger.seat(puzzle, party, edit rng) { larger } else { none }
}

fn change_price(puzzle: Puzzle, leg: Leg, party: Int, driver: Int) -> Int {
  if puzzle.parties[party].booked[Int(leg)] == driver { 0 } else { price_of_a_changed_seat }
}

fn car_price(puzzle: Puzzle, driver: Int) -> Int {
  price_of_a_car
    + puzzle.parties[driver].extra_drives * price_of_an_earlier_drive
    + (if puzzle.is_kept_driver(driver) { price_of_a_kept_place_given_up } else { 0 })
}

pub fn Draft.price(self, puzzle: Puzzle) -> Int {
  @price_of_seats(puzzle) + @price_of_those_left(puzzle)
}

pub fn Draft.price_of_seats(self, puzzle: Puzzle) -> Int {
  var total = 0
  for party in 0..puzzle.parties.size { total += @seated_price(puzzle, party) }
  total
}

fn Draft.price_of_those_left(self, puzzle: Puzzle) -> Int {
  puzzle.everyone().filter(party => not @is_seated(party)).sum(party => left_price(puzzle, party))
}

fn Draft.seated_price(self, puzzle: Puzzle, party: Int) -> Int {
  var price = if @is_driving(party) { car_price(puzzle, party) } else { 0 }
  if @driver(:out, party) != @driver(:home, party) { price += price_of_two_drivers }
  for leg in Leg.all {
    driver = @driver(leg, party) else continue
    price += change_price(puzzle, leg, party, driver) + puzzle.town_meters(@stops(leg, party))
  }

  price
}

fn left_price(puzzle: Puzzle, at: Int) -> Int {
  party = puzzle.parties[at]
  if party.is_seated and puzzle.is_pinned(at) { return price_of_breaking_a_pin }
  party.heads * price_of_a_person_left
    + (if party.is_seated { price_of_a_seat_taken_away } else { 0 })
}

pub fn Draft.bookings(self, puzzle: Puzzle) -> List<Booking> {
  var bookings = List<Booking>()
  for at, party in puzzle.parties {
    if not @is_seated(at) { continue }
    out = @driver(:out, at).map(driver => puzzle.parties[driver].fan.id)
    home = @driver(:home, at).map(driver => puzzle.parties[driver].fan.id)
    bookings.push(Booking { fan: party.fan.id, out, home })
  }

  bookings
}
