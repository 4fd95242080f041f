// Looks for seats for those who are waiting, with the fewest people to tell. Like the planner, it
// breaks up part of a plan and mends it, thousands of times, and only proposes bookings.
import random { Rng }
import ../arrangements { Told }
import ../fan { Fan, FanId, Leg }
import ../fixture { Fixture }
import ../plan { Booking, Plan }
import ./calls { CallFinder }
import ./draft { Draft, price_of_a_person_left }
import ./puzzle { Opening, Puzzle }

const fresh_starts = 3
const most_rounds = 3000
const rounds_a_party = 100

// How often the search makes each move.
const chance_to_stand_down = 0.3
const chance_to_call_up = 0.25
const chance_to_loosen_troubled = 0.5
const chance_to_loosen_neighbors = 0.3
const chance_to_loosen_rivals = 0.5
const chance_to_chain = 0.5
const chance_to_stray = 0.15

// These prices, in meters of driving, only steer the search. It's Rank that picks the answer.
const price_of_a_call = 2_000_000
const price_of_troubling_a_driver = 10_000

// A roaming pass strays further, and may leave someone out on the way to seating them elsewhere.
table Pass | first_slack: Int    | may_unseat: Bool {
  roaming  | 5 * price_of_a_call | true
  tidying  | 3 * price_of_a_call | false
}

// Lower is better, and each field only settles a tie in those before it.
data Rank { seats_taken_away: Int, people_left: Int, kept_drivers: Int, calls: Int, price: Int }
Rank is Ordered

fn Rank.as_price(self) -> Int {
  @people_left * price_of_a_person_left + (@calls + @seats_taken_away) * price_of_a_call + @price
}

data Attempt { draft: Draft, is_listed: List<Bool>, rank: Rank }

type Search { puzzle: Puzzle, present: Draft, finder: CallFinder }

// Everyone who has a seat has one in the answer, and every driver still drives.
pub fn propose(
  fixture: Fixture,
  fans: [Fan],
  bookings: [Booking],
  pinned: [FanId],
  told: Told,
) -> List<Booking> {
  puzzle = Puzzle(fixture, fans, bookings, pinned)
  present = Draft.of(puzzle, Plan.from_bookings(fixture, fans, bookings))
  var search = Search { puzzle, present, finder: CallFinder(puzzle, told) }
  var rng = random.new(1)
  var best = search.best_from(search.judged(present), edit rng)

  // Kept places give way only to beat the best that can be done without that.
  if best.rank.people_left > 0 and puzzle.everyone().any(party => puzzle.is_kept_driver(party)) {
    search.puzzle.kept_places_give_way = true
    best = search.best_from(best, edit rng)
  }

  best.draft.bookings(puzzle)
}

fn Search.judged(edit self, take draft: Draft, may_guess: Bool = false) -> Attempt {
  is_listed = @finder.listed(@puzzle, edit draft, may_guess)
  drivers = @puzzle.everyone().filter(party => draft.is_driving(party))
  rank = Rank {
    seats_taken_away: @seats_taken_away(draft),
    people_left: draft.people_left(@puzzle),
    kept_drivers: drivers.count(party => @puzzle.is_kept_driver(party)),
    calls: is_listed.count(it => it),
    price: draft.price_of_seats(@puzzle),
  }

  Attempt { draft, is_listed, rank }
}

fn Search.seats_taken_away(self, draft: Draft) -> Int {
  @puzzle.everyone().count(party => @present.is_seated(party) and not draft.is_seated(party))
}

fn Search.best_from(edit self, take start: Attempt, edit rng: Rng) -> Attempt {
  var best = start
  for _ in 0..fresh_starts {
    rough = @improved(start, :roaming, edit rng)
    best = @improved(if rough.rank < best.rank { rough } else { best }, :tidying, edit rng)
  }

  best
}

// The slack shrinks to nothing as the rounds go by.
fn Search.improved(edit self, start: Attempt, pass: Pass, edit rng: Rng) -> Attempt {
  var current = start, best = start
  rounds = min(most_rounds, rounds_a_party * @puzzle.parties.size)
  for round in 0..rounds {
    var draft = current.draft
    @break_up(edit draft, current.is_listed, edit rng)
    @mend(edit draft, current.is_listed, edit rng)
    if draft.people_left(@puzzle) > current.rank.people_left { continue }
    if not pass.may_unseat and @seats_taken_away(draft) > 0 { continue }
    var trial = @judged(draft, may_guess: true)
    if trial.rank < best.rank { trial = @judged(trial.draft) }
    if trial.rank < best.rank { best = trial }
    slack = rng.below(pass.first_slack * (rounds - round) / rounds + 1)
    if trial.rank.as_price() <= current.rank.as_price() + slack { current = trial }
  }

  best
}

// Perhaps changes who's called up, and unseats some passengers round one who's listed or waiting.
// The moves share one seeded `rng`, so changing their order changes which cover is found.
fn Search.break_up(self, edit draft: Draft, is_listed: [Bool], edit rng: Rng) {
  parties = @puzzle.everyone()
  troubled = parties.filter(party => is_listed[party] or not draft.is_seated(party))
  center = rng.choice(if troubled.is_empty() { parties } else { troubled }) else return
  spare = parties.filter(party => @puzzle.is_spare_driver(party) and not @present.is_driving(party))
  called_up = spare.filter(party => draft.is_driving(party))
  resting = spare.filter(party => not draft.is_driving(party))

  // A driver whom the search has called up is one more to tell, and may not be the best choice.
  if rng.chance(chance_to_stand_down) {
    for driver in rng.sample(called_up, rng.between(1, 2)) { draft.remove(driver) }
  }

  // One more car can spare several calls, but mending only adds one for someone with no seat.
  if rng.chance(chance_to_call_up) and rng.choice(resting) is some(driver) {
    draft.start_car(@puzzle, driver)
  }

  // Those who are listed already can be moved again without a further call to them.
  var loosened: List<Int> = [center]
  if rng.chance(chance_to_loosen_troubled) { loosened += rng.sample(troubled, rng.between(1, 7)) }

  // Neighbors are the likeliest to fit in one another's seats.
  if rng.chance(chance_to_loosen_neighbors) {
    var neighbors = parties.sorted_by(party => @puzzle.meters_between(center, party))
    neighbors.truncate(rng.between(1, 7))
    loosened += neighbors
  }

  // A car that could take the center may be full of people who could ride elsewhere.
  for leg in @puzzle.parties[center].legs {
    if rng.chance(chance_to_loosen_rivals) {
      loosened += rng.sample(@rivals(draft, leg, center, edit rng), rng.between(1, 4))
    }
  }

  for party in loosened {
    if not draft.is_driving(party) { draft.remove(party) }
  }
}

// The passengers of some car that could take this party, or of their own.
fn Search.rivals(self, draft: Draft, leg: Leg, party: Int, edit rng: Rng) -> List<Int> {
  drivers = (@puzzle.parties[party].carriers[Int(leg)] + [party]).filter(it => draft.is_driving(it))
  draft.stops(leg, rng.choice(drivers) else return [])[1..]
}

fn Search.mend(self, edit draft: Draft, is_listed: [Bool], edit rng: Rng) {
  var waiting = @puzzle.everyone().filter(party => not draft.is_seated(party))
  rng.shuffle(edit waiting)

  // Where the cars are full, a seat may only be had by a chain of people who each take another's.
  var links_left = if rng.chance(chance_to_chain) { 3 } else { 0 }
  while waiting.pop() is some(party) {
    if draft.is_seated(party) or @seat(edit draft, party, is_listed, edit rng) { continue }
    if links_left > 0 {
      links_left -= 1
      waiting += @make_room(edit draft, party, edit rng)
      if @seat(edit draft, party, is_listed, edit rng) { continue }
    }

    if draft.with_more_cars(@puzzle, party, edit rng) is some(larger) { draft = larger }
  }
}

// Unseats a passenger or two on each leg that has no room for this party, and returns them.
fn Search.make_room(self, edit draft: Draft, party: Int, edit rng: Rng) -> List<Int> {
  var ousted = List<Int>()
  for leg in @puzzle.parties[party].legs {
    if draft.best_opening(@puzzle, leg, party) is not none { continue }
    for rival in rng.sample(@rivals(draft, leg, party, edit rng), rng.between(1, 2)) {
      draft.remove(rival)
      ousted.push(rival)
    }
  }

  ousted
}

fn Search.seat(self, edit draft: Draft, party: Int, is_listed: [Bool], edit rng: Rng) -> Bool {
  draft.seat_by(@puzzle, party, (it, leg) => @quietest_opening(it, leg, party, is_listed, edit rng))
}

// The car that they were told of comes first, and then one whose driver has to be rung anyway. Now
// and then it takes any car, since the obvious one can block a later party.
fn Search.quietest_opening(
  self,
  draft: Draft,
  leg: Leg,
  party: Int,
  is_listed: [Bool],
  edit rng: Rng,
) -> Opening? {
  strays = rng.chance(chance_to_stray)
  openings = @puzzle.parties[party].carriers[Int(leg)]
    .filter(driver => draft.driver(leg, driver) == driver)
    .filter_map(driver => @puzzle.best_opening(leg, draft.stops(leg, driver), party, strays))
  if strays { return rng.choice(openings) }
  told_driver = @finder.told_drivers[Int(leg)][party]
  openings.min_by(it => {
    trouble = if is_listed[it.driver] { 0 } else { price_of_troubling_a_driver }
    (it.driver != told_driver, it.extra_meters + trouble)
  })
}
