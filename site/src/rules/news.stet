// One adult's arrangements, in words.
import ./arrangements { Rider, Seat }
import ./clock
import ./fan { Fan, FanId, Leg }
import ./plan { Plan }
import ./ride { Ride }
import ./words

// A seat as the organizer reads it, such as "Ann's car at 12:26, with Kit".
pub fn seat_text(id: FanId, leg: Leg, seat: Seat) -> Text {
  is_driver = seat.driver == id
  var text = if is_driver { "Driving" } else { "{seat.driver_name}'s car" }
  if leg == :home { text += ", leaving" }
  text += " at {clock.full_text(seat.minute)}"
  if not seat.children.is_empty() { text += ", with {words.list(seat.children)}" }
  if not is_driver { return text }
  riders = seat.passengers.map(rider => rider_text(rider))
  "{text}, taking {if riders.is_empty() { "no passengers" } else { words.list(riders) }}"
}

fn rider_text(rider: Rider) -> Text {
  if rider.children.is_empty() { return rider.name }
  "{rider.name} (with {words.list(rider.children)})"
}

// A few lines for one adult alone, in plain text that will paste into any chat.
pub fn note(plan: Plan, fan: Fan) -> Text {
  heading =
    "{words.party(fan)}\n{plan.fixture.title()}, kick-off {clock.text(plan.fixture.kickoff)}"
  trips = Leg.all.filter(leg => fan.wants(leg)).map(leg => "{leg.label}: {trip(plan, leg, fan)}")
  ([heading] + trips).join("\n\n")
}

fn trip(plan: Plan, leg: Leg, fan: Fan) -> Text {
  ride = plan.car_with(leg, fan.id)?.ride(leg) else return "no seat yet."
  stop = ride.fans.find_where(it => it.id == fan.id) else panic("their car carries them")
  at = clock.full_text(Seat.of(ride, stop).minute)
  match (leg, stop) {
    (:out, 0) => "you're driving, and set off at {at}.\n{errands(ride)}"
    (:home, 0) => "you're driving, and leave the ground at {at}.\n{errands(ride)}"
    (:out, _) => "with {ride.driver().name}, at your door at {at}."
    (:home, _) => "with {ride.driver().name}, leaving the ground at {at}."
  }
}

fn errands(ride: Ride) -> Text {
  lines = ride.stops().filter(stop => not stop.is_driver).map(stop => {
    verb = if ride.leg == :out { "Collect" } else { "Drop off" }
    address = if stop.fan.address.is_empty() { "" } else { ", {stop.fan.address}" }
    "{clock.full_text(stop.minute)} {verb} {words.party(stop.fan)}{address}"
  })

  if lines.is_empty() { "You have no passengers." } else { lines.join("\n") }
}
