// Everything that the organizer has entered or decided, which is all that the page saves. The plan
// isn't saved, but is made again from the bookings, so no edit or damaged file can get round its
// rules.
import json { Json }
import ./arrangements { Told }
import ./carpool { Carpool }
import ./cover_check
import ./fan { Child, Fan, FanId, Leg, max_drives }
import ./fixture { Fixture }
import ./money { Currency, Rounding }
import ./pins
import ./plan as plans { Booking, Plan }
import ./planner/cover_search
import ./planner/planner
import ./ride { Misfit }
import ./sketch { Place, Spot }

// What's known about a car for as long as it's going. Its number stays the same through a replan.
pub data CarNote is Json { driver: FanId, number: Int, is_pinned: Bool = false }

pub data PastMatch is Json { title: Text, drivers: List<Text> }

// Tells one match from another, whether they're of the same club or not.
pub type MatchId = distinct Int

// Something that stands on the map.
pub type Piece = home(FanId) | place(Int) | road_out

pub type Club {
  pub name: Text = "",
  pub currency: Currency = :pound,
  pub rounding: Rounding = :exact,
  pub places: List<Place> = [],
  pub readonly match_id: MatchId = MatchId(0),
  pub readonly fixture: Fixture = Fixture {},
  pub readonly fans: List<Fan>,
  pub readonly past: List<PastMatch> = [],
  // It's false once something has changed that a replan might make use of.
  pub readonly is_planned: Bool = false,
  bookings: List<Booking> = [],
  notes: List<CarNote> = [],
}
  // allow(slow-guard): A club has dozens of fans, and its file comes from the organizer.
  claim every later in 0..@fans.size {
    every earlier in 0..later { @fans[earlier].id != @fans[later].id }
  }

pub Club is Json

pub spec fn Club.children_of(self, id: FanId) -> [Child] {
  if @fan(id) is some(fan) { fan.children } else { [] }
}

pub spec fn Club.child_count(self) -> Int { @fans.sum(fan => fan.children.size) }

spec fn all_coming(children: [Child]) -> [Child] {
  children.map(child => Child { name: child.name, is_coming: true })
}

// The same adults are listed, and each has just the children that they had. A new match may mark
// them all as coming.
pub spec fn have_same_children(before: Club, after: Club) -> Bool {
  after.fans.size == before.fans.size and every at, fan in after.fans {
    had = before.fans[at].children
    fan.id == before.fans[at].id
      and (fan.children == had
        or (after.match_id != before.match_id and fan.children == all_coming(had)))
  }
}

pub fn Club.new(match_id: MatchId = MatchId(0)) -> Club { Club { match_id, fans: [] } }

pub fn Club.plan(self) -> Plan {
  claim result.fixture == @fixture and plans.has_only(result.cars, @fans)
  claim every booking in @bookings { plans.is_settled(@fixture, result.cars, @fans, booking) }

  Plan.from_bookings(@fixture, @fans, @bookings)
}

pub fn Club.fan(self, id: FanId) -> read Fan? { @fans.first_where(fan => fan.id == id) }

pub fn Club.note(self, driver: FanId) -> CarNote {
  if @notes.first_where(note => note.driver == driver) is some(note) { return note }
  var number = 1
  while @notes.any(note => note.number == number) { number += 1 }
  CarNote { driver, number }
}

fn Club.is_pinned(self, driver: FanId) -> Bool {
  @notes.first_where(note => note.driver == driver)?.is_pinned else false
}

// Adds a fan, or replaces the one with their id.
pub fn Club.save_fan(edit self, fan: Fan) {
  claim @fans == match (old @fans).find_where(other => other.id == fan.id) {
    some(at) => (old @fans).with_item_at(at, fan)
    none => old @fans + [fan]
  }

  match @fans.find_where(other => other.id == fan.id) {
    some(at) if @fans[at] == fan => return
    some(at) => @fans[at] = fan
    none => @fans.push(fan)
  }

  // If the change overfills their car, it's they who lose the seat.
  @bookings.sort_by(booking => booking.fan == fan.id)
  @unsettle()
}

pub fn Club.change_fan(edit self, id: FanId, change: fn(edit Fan)) {
  var fan = copy (@fan(id) else return)
  change(edit fan)
  @save_fan(fan)
}

pub fn Club.add_child(edit self, adult: FanId, child: Child) {
  require @fan(adult) is not none
  claim every id: FanId { (@fan(id) is none) == ((old self).fan(id) is none) }
  claim every id: FanId {
    @children_of(id) == (old self).children_of(id) + if id == adult { [child] } else { [] }
  }

  claim @child_count() == (old self).child_count() + 1

  @change_fan(adult, fan => fan.children.push(child))
}

pub fn Club.remove_fan(edit self, id: FanId) {
  claim @fans == (old @fans).filter(fan => fan.id != id)

  _ = @fans.remove(@fans.find_where(fan => fan.id == id) else return)
  @unsettle()
}

pub fn Club.set_fixture(edit self, fixture: Fixture) {
  if fixture == @fixture { return }
  @fixture = fixture
  @unsettle()
}

pub fn Club.move_piece(edit self, piece: Piece, spot: Spot) {
  match piece {
    :home(id) => @change_fan(id, fan => fan.home = spot)
    :place(at) => if at < @places.size { @places[at].spot = spot }
    :road_out => @set_fixture(Fixture { ..@fixture, road_out: spot })
  }
}

// Adds, changes or removes a place, according to which of the two are given.
pub fn Club.replace_place(edit self, before: Place?, after: Place?) {
  at = @places.find_where(place => place == before) else @places.size
  if at < @places.size { _ = @places.remove(at) }
  if after is some(place) { @places.insert(at, place) }
}

pub fn Club.set_pinned(edit self, driver: FanId, is_pinned: Bool) {
  if edit @notes.first_where(note => note.driver == driver) is some(note) {
    note.is_pinned = is_pinned
  }

  @tidy()
}

// The search isn't proved, so its answer is checked. A page undoes a change that panics.
pub fn Club.replan(edit self) {
  claim @fans == old @fans and @fixture == old @fixture
  claim every car in (old self).plan().cars {
    if (old self).is_pinned(car.driver.id) {
      @is_pinned(car.driver.id) and pins.is_honored(car, @plan().cars, old @bookings)
    }
  }

  before = copy self

  // A file that was edited by hand may have bookings that the plan doesn't bear out.
  @tidy()
  @adopt(planner.propose(@fixture, @fans, @bookings, @pinned_drivers()))
  @check_pins(before)
}

fn Club.check_pins(self, before: Club) {
  claim every car in before.plan().cars {
    if before.is_pinned(car.driver.id) {
      @is_pinned(car.driver.id) and pins.is_honored(car, @plan().cars, before.bookings)
    }
  }

  plan = @plan()
  for car in before.plan().cars {
    if not before.is_pinned(car.driver.id) { continue }
    if not @is_pinned(car.driver.id) or not pins.check(car, plan.cars, before.bookings) {
      panic("the planner changed a pinned car")
    }
  }
}

fn Club.pinned_drivers(self) -> List<FanId> {
  @notes.map(note => note.driver).filter(driver => @is_pinned(driver))
}

fn Club.adopt(edit self, proposed: [Booking]) {
  claim @fans == old @fans and @fixture == old @fixture

  @bookings = proposed + @bookings.filter(old_one => not proposed.any(it => it.fan == old_one.fan))
  @tidy()
  @is_planned = true
}

// Seats more people with the fewest to tell, if it can. Its answer is checked, as a replan's is.
pub fn Club.cover(edit self, told: Told, changes_pinned_cars: Bool) {
  claim @fans == old @fans and @fixture == old @fixture
  claim cover_check.takes_nothing_away((old self).plan(), @plan())
  claim every car in (old self).plan().cars {
    @is_pinned(car.driver.id) == (old self).is_pinned(car.driver.id)
      and (changes_pinned_cars
        or not @is_pinned(car.driver.id)
        or pins.is_honored(car, @plan().cars, old @bookings))
  }

  before = copy self
  @tidy()
  bound = if changes_pinned_cars { @without_pins() } else { copy self }
  @adopt(cover_search.propose(@fixture, @fans, bound.bookings, bound.pinned_drivers(), told))
  if not changes_pinned_cars { @check_pins(before) }
  @check_cover(before)
}

fn Club.check_cover(self, before: Club) {
  claim cover_check.takes_nothing_away(before.plan(), @plan())
  claim every car in before.plan().cars {
    @is_pinned(car.driver.id) == before.is_pinned(car.driver.id)
  }

  earlier = before.plan()
  if not cover_check.check(earlier, @plan()) {
    panic("a cover took a seat away, or stood down a driver")
  }

  if earlier.cars.any(car => @is_pinned(car.driver.id) != before.is_pinned(car.driver.id)) {
    panic("a cover changed a pin")
  }
}

// With the pins go the places that they were keeping.
pub fn Club.without_pins(self) -> Club {
  var freed = copy self
  for edit note in freed.notes { note.is_pinned = false }
  freed.tidy()
  freed
}

// The plan as it would be if this fan gave up their seats.
pub fn Club.plan_without(self, id: FanId) -> Plan {
  claim result.fixture == @fixture and not result.is_seated(id)

  Plan.from_bookings(@fixture, @fans, @bookings.filter(booking => booking.fan != id))
}

// Moves a fan by hand, which a pin doesn't stop.
pub fn Club.reseat(edit self, booking: Booking) fails Misfit {
  claim if fails { identical(self, old self) }
  claim @fans == old @fans
  claim if (old self).fan(booking.fan) is some(fan) {
    succeeds == plans.fits(@fixture, (old self).plan_without(fan.id).cars, fan, booking)
  }

  var plan = @plan_without(booking.fan)
  plan.book(@fan(booking.fan) else return, booking)
  @bookings = [booking] + @bookings.filter(other => other.fan != booking.fan)
  @tidy()
}

pub fn Club.unseat(edit self, id: FanId) {
  @bookings.retain(booking => booking.fan != id)
  @unsettle()
}

// The fans who have no seat, but whose place on this leg is being kept for them.
pub fn Club.kept_for(self, plan: Plan, driver: FanId, leg: Leg) -> List<Fan> {
  @bookings
    .filter(booking => booking.driver(leg) == driver and not plan.is_seated(booking.fan))
    .filter_map(booking => @fan(booking.fan))
}

// What was told and copied is filed by a match's id, so `next` has to be one that no match has had.
// It can't be worked out from the club, which Undo or a file may have wound back.
pub fn Club.finish_match(edit self, next: MatchId) {
  require next != @match_id

  // Those who drove another adult get one more drive, up to the limit, and nobody else does.
  claim @fans.size == (old @fans).size and every at, fan in old @fans {
    gave_a_lift = any car in (old self).plan().cars { car.driver == fan and car.gives_a_lift() }
    @fans[at].drives == if gave_a_lift and fan.drives < 999 { fan.drives + 1 } else { fan.drives }
  }

  // Everyone is coming to the next match both ways, with all their children, unless they're away.
  claim (old self).plan().cars.is_empty() or every at, fan in old @fans {
    if fan.travel == :away {
      @fans[at].travel == :away and @fans[at].children == fan.children
    } else {
      @fans[at].travel == :both and @fans[at].children == all_coming(fan.children)
    }
  }

  cars = @plan().cars
  if cars.is_empty() { return }
  drivers = cars.filter(car => car.gives_a_lift()).map(car => car.driver)
  @past.push(PastMatch { title: @fixture.title(), drivers: drivers.map(fan => fan.name).sorted() })
  for edit fan in @fans {
    if drivers.has(fan) { fan.drives = min(fan.drives + 1, max_drives) }
    fan.reset_for_next_match()
  }

  @match_id = next
  @fixture.opponent = ""
  @bookings.clear()
  @unsettle()
}

pub fn Club.start_season(edit self) {
  @past.clear()
  for edit fan in @fans { fan.drives = 0 }
  @unsettle()
}

fn Club.unsettle(edit self) {
  @tidy()
  @is_planned = false
}

// Drops the bookings and notes that the plan no longer bears out.
fn Club.tidy(edit self) {
  claim identical(self, Club { ..old self, bookings: @bookings, notes: @notes })

  plan = @plan()
  @notes.retain(note => plan.cars.any(car => car.driver.id == note.driver))
  for car in plan.cars {
    if not @notes.any(note => note.driver == car.driver.id) { @notes.push(@note(car.driver.id)) }
  }

  seated = @bookings.filter(booking => plan.is_seated(booking.fan))
  @bookings = seated.map(booking => plan.booking_of(booking.fan)) + @kept_bookings(plan)
}

// Someone who loses the ride on one leg is taken off both. But a pinned car keeps their place on
// the other leg, so that a replan can put them back in it.
fn Club.kept_bookings(self, plan: Plan) -> List<Booking> {
  var pinned = plan.cars.filter(car => @is_pinned(car.driver.id))
  var kept = List<Booking>()
  for booking in @bookings.filter(it => not plan.is_seated(it.fan)) {
    fan = @fan(booking.fan) else continue
    out = keep_place(edit pinned, fan, :out, booking.out)
    home = keep_place(edit pinned, fan, :home, booking.home)
    if out is not none or home is not none { kept.push(Booking { fan: fan.id, out, home }) }
  }

  kept
}

// Puts a fan in their driver's car if there's room, so that it isn't kept for anyone else too.
fn keep_place(edit cars: List<Carpool>, fan: Fan, leg: Leg, driver: FanId?) -> FanId? {
  if not fan.wants(leg) { return none }
  at = try cars.find_where(car => car.driver.id == driver)
  cars[at] = cars[at].with_fan(leg, fan) catch _ { return none }
  driver
}
