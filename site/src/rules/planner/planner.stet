// Picks the drivers and their passengers. It breaks up part of a plan, mends it, and keeps the
// result if that's no worse, some thousands of times. It only proposes bookings, so no slip here
// can break one of a Plan's rules.
import random { Rng }
import ../fan { Fan, FanId }
import ../fixture { Fixture }
import ../plan { Booking, Plan }
import ./draft { Draft }
import ./puzzle { Puzzle }

const most_rounds = 3500
const rounds_a_party = 120

// A draft that's this much dearer than the last may still be kept, so that the search can leave a
// rut. The first pass has slack enough to try other drivers, and the second only tidies the seats.
const roaming_slack_meters = 250_000
const tidying_slack_meters = 6000

// The search starts from the present bookings, and gives those back unless it finds better ones.
pub fn propose(
  fixture: Fixture,
  fans: [Fan],
  bookings: [Booking],
  pinned: [FanId],
) -> List<Booking> {
  var puzzle = Puzzle(fixture, fans, bookings, pinned)
  var rng = random.new(1)
  present = Draft.of(puzzle, Plan.from_bookings(fixture, fans, bookings))
  var best = searched(puzzle, present, edit rng)

  // Kept places give way only to beat the best that can be done without that.
  left = best.people_left(puzzle)
  if left > 0 and puzzle.everyone().any(party => puzzle.is_kept_driver(party)) {
    puzzle.kept_places_give_way = true
    fuller = searched(puzzle, best, edit rng)
    if fuller.people_left(puzzle) < left { best = fuller }
  }

  best.bookings(puzzle)
}

fn searched(puzzle: Puzzle, start: Draft, edit rng: Rng) -> Draft {
  rough = improved(puzzle, start, roaming_slack_meters, edit rng)
  improved(puzzle, rough, tidying_slack_meters, edit rng)
}

// The slack shrinks to nothing as the rounds go by.
fn improved(puzzle: Puzzle, start: Draft, first_slack: Int, edit rng: Rng) -> Draft {
  var current = start, current_price = start.price(puzzle)
  var best = start, best_price = current_price
  rounds = min(most_rounds, rounds_a_party * puzzle.parties.size)
  for round in 0..rounds {
    var trial = current
    break_up(puzzle, edit trial, edit rng)
    mend(puzzle, edit trial, edit rng)
    price = trial.price(puzzle)
    if price < best_price { (best, best_price) = (trial, price) }
    slack = first_slack * (rounds - round) / rounds
    if price <= current_price + rng.below(slack + 1) { (current, current_price) = (trial, price) }
  }

  best
}

// Unseats a few passengers, and perhaps stands down some drivers and calls up another.
fn break_up(puzzle: Puzzle, edit draft: Draft, edit rng: Rng) {
  spare = puzzle.everyone().filter(party => puzzle.is_spare_driver(party))
  driving = spare.filter(party => draft.is_driving(party))
  resting = spare.filter(party => not draft.is_driving(party))
  stood_down = rng.below(3)
  for driver in rng.sample(driving, stood_down) { draft.remove(driver) }
  if rng.chance(0.3) and rng.choice(resting) is some(driver) { draft.start_car(puzzle, driver) }

  // Neighbors are the likeliest to gain by swapping seats.
  var passengers = puzzle.everyone().filter(party => not draft.is_driving(party))
  rng.shuffle(edit passengers)
  center = passengers.first() else return
  if rng.chance(0.6) {
    passengers.sort_by(party => puzzle.meters_between(center, party))
  }

  passengers.truncate(rng.between(0, 8))
  for party in passengers { draft.remove(party) }
}

fn mend(puzzle: Puzzle, edit draft: Draft, edit rng: Rng) {
  var waiting = puzzle.everyone().filter(party => not draft.is_seated(party))
  rng.shuffle(edit waiting)

  // Those who are hardest to place usually do best if they go first.
  if rng.chance(0.5) { waiting.sort_by(party => -puzzle.parties[party].heads) }
  if rng.chance(0.5) { waiting.sort_by(party => puzzle.is_spare_driver(party)) }
  for party in waiting {
    if draft.is_seated(party) or draft.seat(puzzle, party, edit rng) { continue }
    if draft.with_more_cars(puzzle, party, edit rng) is some(larger) { draft = larger }
  }
}
