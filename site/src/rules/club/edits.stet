// The changes that the organizer makes by hand.
part of club

// Something that stands on the map.
pub type Piece = home(FanId) | place(Int) | road_out

// Adds a fan, or replaces the one with their id.
pub fn Club.save_fan(edit self, fan: Fan) {
  claim @fans == match (old @fans).find_where(other => other.id == fan.id) {
    some(at) => (old @fans).with_item_at(at, fan)
    none => old @fans + [fan]
  }

  match @fans.find_where(other => other.id == fan.id) {
    some(at) if @fans[at] == fan => return
    some(at) => @fans[at] = fan
    none => @fans.push(fan)
  }

  // If the change overfills their car, it's they who lose the seat.
  @bookings.sort_by(booking => booking.fan == fan.id)
  @unsettle()
}

pub fn Club.change_fan(edit self, id: FanId, change: fn(edit Fan)) {
  var fan = copy (@fan(id) else return)
  change(edit fan)
  @save_fan(fan)
}

pub fn Club.add_child(edit self, adult: FanId, child: Child) {
  require @fan(adult) is not none
  claim every id: FanId { (@fan(id) is none) == ((old self).fan(id) is none) }
  claim every id: FanId {
    @children_of(id) == (old self).children_of(id) + if id == adult { [child] } else { [] }
  }

  claim @child_count() == (old self).child_count() + 1

  @change_fan(adult, fan => fan.children.push(child))
}

pub fn Club.remove_fan(edit self, id: FanId) {
  claim @fans == (old @fans).filter(fan => fan.id != id)

  _ = @fans.remove(@fans.find_where(fan => fan.id == id) else return)
  @unsettle()
}

pub fn Club.set_fixture(edit self, fixture: Fixture) {
  if fixture == @fixture { return }
  @fixture = fixture
  @unsettle()
}

pub fn Club.move_piece(edit self, piece: Piece, spot: Spot) {
  match piece {
    :home(id) => @change_fan(id, fan => fan.home = spot)
    :place(at) => if at < @places.size { @places[at].spot = spot }
    :road_out => @set_fixture(Fixture { ..@fixture, road_out: spot })
  }
}

// Adds, changes or removes a place, according to which of the two are given.
pub fn Club.replace_place(edit self, before: Place?, after: Place?) {
  at = @places.find_where(place => place == before) else @places.size
  if at < @places.size { _ = @places.remove(at) }
  if after is some(place) { @places.insert(at, place) }
}

pub fn Club.set_pinned(edit self, driver: FanId, is_pinned: Bool) {
  if edit @notes.first_where(note => note.driver == driver) is some(note) {
    note.is_pinned = is_pinned
  }

  @tidy()
}

// The plan as it would be if this fan gave up their seats.
pub fn Club.plan_without(self, id: FanId) -> Plan {
  claim result.fixture == @fixture and not result.is_seated(id)

  Plan.from_bookings(@fixture, @fans, @bookings.filter(booking => booking.fan != id))
}

// Moves a fan by hand, which a pin doesn't stop.
pub fn Club.reseat(edit self, booking: Booking) fails Misfit {
  claim if fails { identical(self, old self) }
  claim @fans == old @fans
  claim if (old self).fan(booking.fan) is some(fan) {
    succeeds == plans.fits(@fixture, (old self).plan_without(fan.id).cars, fan, booking)
  }

  var plan = @plan_without(booking.fan)
  plan.book(@fan(booking.fan) else return, booking)
  @bookings = [booking] + @bookings.filter(other => other.fan != booking.fan)
  @tidy()
}

pub fn Club.unseat(edit self, id: FanId) {
  @bookings.retain(booking => booking.fan != id)
  @unsettle()
}
