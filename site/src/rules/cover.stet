// A change that would seat more people, for the organizer to see before she accepts it.
import ./advice
import ./arrangements { Told }
import ./club { Club }
import ./cover_check
import ./fan { Fan }
import ./proposal { Proposal }
import ./summary { Summary }
import ./telling { Call, calls_for }

// `known` is what people are taken to know.
pub type Cover {
  pub readonly proposal: Proposal,
  pub readonly known: Told,
  changes_pinned_cars: Bool,
}
  claim @proposal.after == @proposal.before
    or cover_check.takes_nothing_away(@proposal.before.plan(), @proposal.after.plan())

pub fn Cover.new(club: Club, record: Told?, changes_pinned_cars: Bool) -> Cover {
  known = record else Told.all_of(club.plan(), club.fans)
  var covered = copy club
  covered.cover(known, changes_pinned_cars)
  after = if people_seated(covered) > people_seated(club) { covered } else { copy club }
  Cover { proposal: Proposal(club, after), known, changes_pinned_cars }
}

fn people_seated(club: Club) -> Int { Summary.of(club, club.plan()).people_seated }

pub fn Cover.is_a_change(self) -> Bool { @proposal.after != @proposal.before }

pub data Waiting { fan: Fan, reason: Text }

// What the organizer is shown.
pub data Preview {
  people_seated: Int,
  people_coming: Int,
  new_drivers: List<Text>,
  waiting: List<Waiting>,
  calls: List<Call>,
}

pub fn Cover.preview(self) -> Preview {
  after = @proposal.after
  (earlier, plan) = (@proposal.before.plan(), after.plan())
  totals = Summary.of(after, plan)
  called_up = plan.cars.filter(car => not earlier.cars.any(it => it.driver.id == car.driver.id))

  // A pin that didn't bind the search isn't the reason for anything.
  bound = if @changes_pinned_cars { after.without_pins() } else { copy after }
  Preview {
    people_seated: totals.people_seated,
    people_coming: totals.people_coming,
    new_drivers: called_up.map(car => car.driver.name),
    waiting: totals.waiting.map(fan => Waiting {
      fan,
      reason: advice.why_waiting(bound, plan, fan),
    }),
    calls: calls_for(@known, plan, after.fans),
  }
}
