// Everything that the organizer has entered or decided, which is all that the page saves. The plan
// isn't saved, but is made again from the bookings, so no edit or damaged file can get round its
// rules. The code that changes a club is in the parts, under club/.
import json { Json }
import ./arrangements { Told }
import ./carpool { Carpool }
import ./cover_check
import ./fan { Child, Fan, FanId, Leg, max_drives }
import ./fixture { Fixture }
import ./money { Currency, Rounding }
import ./pins
import ./plan as plans { Booking, Plan }
import ./planner/cover_search
import ./planner/planner
import ./ride { Misfit }
import ./sketch { Place, Spot }

part club/edits, club/kept_places, club/searches, club/season

// What's known about a car for as long as it's going. Its number stays the same through a replan.
pub data CarNote is Json { driver: FanId, number: Int, is_pinned: Bool = false }

pub data PastMatch is Json { title: Text, drivers: List<Text> }

// Tells one match from another, whether they're of the same club or not.
pub type MatchId = distinct Int

pub type Club {
  pub name: Text = "",
  pub currency: Currency = :pound,
  pub rounding: Rounding = :exact,
  pub places: List<Place> = [],
  pub readonly match_id: MatchId = MatchId(0),
  pub readonly fixture: Fixture = Fixture {},
  pub readonly fans: List<Fan>,
  pub readonly past: List<PastMatch> = [],
  // It's false once something has changed that a replan might make use of.
  pub readonly is_planned: Bool = false,
  bookings: List<Booking> = [],
  notes: List<CarNote> = [],
}
  // allow(slow-guard): A club has dozens of fans, and its file comes from the organizer.
  claim every later in 0..@fans.size {
    every earlier in 0..later { @fans[earlier].id != @fans[later].id }
  }

pub Club is Json

pub spec fn Club.children_of(self, id: FanId) -> [Child] {
  if @fan(id) is some(fan) { fan.children } else { [] }
}

pub spec fn Club.child_count(self) -> Int { @fans.sum(fan => fan.children.size) }

spec fn all_coming(children: [Child]) -> [Child] {
  children.map(child => Child { name: child.name, is_coming: true })
}

// The same adults are listed, and each has just the children that they had. A new match may mark
// them all as coming.
pub spec fn have_same_children(before: Club, after: Club) -> Bool {
  after.fans.size == before.fans.size and every at, fan in after.fans {
    had = before.fans[at].children
    fan.id == before.fans[at].id
      and (fan.children == had
        or (after.match_id != before.match_id and fan.children == all_coming(had)))
  }
}

pub fn Club.new(match_id: MatchId = MatchId(0)) -> Club { Club { match_id, fans: [] } }

pub fn Club.plan(self) -> Plan {
  claim result.fixture == @fixture and plans.has_only(result.cars, @fans)
  claim every booking in @bookings { plans.is_settled(@fixture, result.cars, @fans, booking) }

  Plan.from_bookings(@fixture, @fans, @bookings)
}

pub fn Club.fan(self, id: FanId) -> read Fan? { @fans.first_where(fan => fan.id == id) }

pub fn Club.note(self, driver: FanId) -> CarNote {
  if @notes.first_where(note => note.driver == driver) is some(note) { return note }
  var number = 1
  while @notes.any(note => note.number == number) { number += 1 }
  CarNote { driver, number }
}

fn Club.is_pinned(self, driver: FanId) -> Bool {
  @notes.first_where(note => note.driver == driver)?.is_pinned else false
}

fn Club.unsettle(edit self) {
  @tidy()
  @is_planned = false
}

// Drops the bookings and notes that the plan no longer bears out.
fn Club.tidy(edit self) {
  claim identical(self, Club { ..old self, bookings: @bookings, notes: @notes })

  plan = @plan()
  @notes.retain(note => plan.cars.any(car => car.driver.id == note.driver))
  for car in plan.cars {
    if not @notes.any(note => note.driver == car.driver.id) { @notes.push(@note(car.driver.id)) }
  }

  seated = @bookings.filter(booking => plan.is_seated(booking.fan))
  @bookings = seated.map(booking => plan.booking_of(booking.fan)) + @kept_bookings(plan)
}
