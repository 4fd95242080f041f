// Someone who loses the ride on one leg is taken off both. But a pinned car keeps their place on
// the other leg, so that a replan can put them back in it. A kept place is saved as a booking that
// the plan leaves out.
part of club

// The fans who have no seat, but whose place on this leg is being kept for them.
pub fn Club.kept_for(self, plan: Plan, driver: FanId, leg: Leg) -> List<Fan> {
  @bookings
    .filter(booking => booking.driver(leg) == driver and not plan.is_seated(booking.fan))
    .filter_map(booking => @fan(booking.fan))
}

// With the pins go the places that they were keeping.
pub fn Club.without_pins(self) -> Club {
  var freed = copy self
  for edit note in freed.notes { note.is_pinned = false }
  freed.tidy()
  freed
}

fn Club.kept_bookings(self, plan: Plan) -> List<Booking> {
  var pinned = plan.cars.filter(car => @is_pinned(car.driver.id))
  var kept = List<Booking>()
  for booking in @bookings.filter(it => not plan.is_seated(it.fan)) {
    fan = @fan(booking.fan) else continue
    out = keep_place(edit pinned, fan, :out, booking.out)
    home = keep_place(edit pinned, fan, :home, booking.home)
    if out is not none or home is not none { kept.push(Booking { fan: fan.id, out, home }) }
  }

  kept
}

// Puts a fan in their driver's car if there's room, so that it isn't kept for anyone else too.
fn keep_place(edit cars: List<Carpool>, fan: Fan, leg: Leg, driver: FanId?) -> FanId? {
  if not fan.wants(leg) { return none }
  at = try cars.find_where(car => car.driver.id == driver)
  cars[at] = cars[at].with_fan(leg, fan) catch _ { return none }
  driver
}
