// One adult's arrangements, in words.
import ./arrangements { Rider, Seat }
import ./clock
import ./fan { FanId, Leg }
import ./words

// A seat as the organizer reads it, such as "Ann's car at 12:26, with Kit".
pub fn seat_text(id: FanId, leg: Leg, seat: Seat) -> Text {
  is_driver = seat.driver == id
  var text = if is_driver { "Driving" } else { "{seat.driver_name}'s car" }
  if leg == :home { text += ", leaving" }
  text += " at {clock.full_text(seat.minute)}"
  if not seat.children.is_empty() { text += ", with {words.list(seat.children)}" }
  if not is_driver { return text }
  riders = seat.passengers.map(rider => rider_text(rider))
  "{text}, taking {if riders.is_empty() { "no passengers" } else { words.list(riders) }}"
}

fn rider_text(rider: Rider) -> Text {
  if rider.children.is_empty() { return rider.name }
  "{rider.name} (with {words.list(rider.children)})"
}
