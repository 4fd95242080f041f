// Says why someone has no seat, so that the organizer knows what to ask for.
import ./carpool { Carpool }
import ./club { Club }
import ./fan { Fan, Leg }
import ./plan { Plan }
import ./ride { Misfit }
import ./words

pub fn why_waiting(club: Club, plan: Plan, fan: Fan) -> Text {
  if Carpool.can_start(club.fixture, fan) { return "They could drive themselves, so replan." }
  legs = Leg.all.filter(leg => fan.wants(leg))
  reasons = legs.filter_map(leg => why_nobody_could(club, leg, fan))
    + legs.filter_map(leg => why_nobody_does(club, plan, leg, fan))
  reasons.first() else "There's room for them now, so replan."
}

// The planner won't ask anyone to drive who's riding in a pinned car. A kept place doesn't stop it.
fn pinned_car_with(club: Club, plan: Plan, fan: Fan) -> read Carpool? {
  plan.cars.first_where(car => {
    club.note(car.driver.id).is_pinned and Leg.all.any(leg => car.carries(leg, fan.id))
  })
}

// What would stop this driver from taking a fan if they took nobody else.
fn misfit_with(club: Club, leg: Leg, driver: Fan, fan: Fan) -> Misfit? {
  car = Carpool.start(club.fixture, driver) catch misfit { return misfit }
  misfit_in(car, leg, fan)
}

// A reason that would hold even if every car were empty.
fn why_nobody_could(club: Club, leg: Leg, fan: Fan) -> Text? {
  drivers =
    club.fans.filter(it => it.id != fan.id and it.wants(leg) and it.offered_car() is not none)
  misfits = drivers.filter_map(driver => misfit_with(club, leg, driver, fan))
  if misfits.size < drivers.size { return none }

  // The misfits are in the order in which they're checked, so the last is the nearest miss.
  reason = match misfits.max_by(misfit => Int(misfit)) else Misfit.no_car {
    :no_car | :already_seated => "nobody else is offering a car"
    :too_few_seats => "no car has {fan.heads().with_noun("spare seat", "spare seats")}"
    :leaving_times => "no driver with room can leave at {words.leaving_times(club.fixture, fan)}"
    :not_ready => "no car could wait until everyone's ready and still arrive on time"
    :too_far => "it's too long a detour for every driver who could take them"
  }

  "No ride {leg.name}: {reason}."
}

fn why_nobody_does(club: Club, plan: Plan, leg: Leg, fan: Fan) -> Text? {
  with_room = plan.cars.filter(car => misfit_in(car, leg, fan) is none)
  is_open_to_them = with_room.any(car => {
    not club.note(car.driver.id).is_pinned or club.kept_for(plan, car.driver.id, leg).has(fan)
  })

  resting = club.fans.filter(it => {
    not plan.cars.any(car => car.driver.id == it.id) and misfit_with(club, leg, it, fan) is none
  })

  if is_open_to_them or resting.any(it => pinned_car_with(club, plan, it) is none) { return none }
  reason = if with_room.first() is some(car) {
    "{car.driver.name}'s car has room, but it's pinned"
  } else if resting.first() is some(driver) and pinned_car_with(club, plan, driver) is some(car) {
    "{driver.name} could drive them, but has a place in {car.driver.name}'s pinned car"
  } else {
    "the cars that could take them are taken up by others"
  }

  "No ride {leg.name}: {reason}."
}

// What stops a fan from joining a car as it is now.
pub fn misfit_in(car: Carpool, leg: Leg, fan: Fan) -> Misfit? {
  _ = car.with_fan(leg, fan) catch misfit { return misfit }
  none
}

pub table misfit_text(misfit: Misfit) -> Str {
  :no_car         => "that car isn't going"
  :already_seated => "they have a seat already"
  :too_few_seats  => "not enough seats"
  :leaving_times  => "leaves at the wrong time"
  :not_ready      => "would have to set off too early"
  :too_far        => "too long a detour"
}
