// Who has yet to hear of a change. It compares what each adult was told with what's so now.
import ./arrangements { Arrangements, Rider, Seat, Told, seat_in, seat_minutes }
import ./fan { Fan, FanId, Leg }
import ./fixture { Fixture }
import ./plan { Plan }
import ./ride { Ride }

part telling_proofs

// A short wait isn't worth a call.
const most_minutes_late = 10

// The adult at one stop of a trip, which may be a plan's or only a draft's. `minutes` has the
// `minute` of each one's seat.
pub data Aboard { leg: Leg, route: [Fan], minutes: [Int], stop: Int }
  where 0 <= stop < route.size and minutes.size == route.size

// Whether an adult has to be told about one trip, on which they may have no seat. Both To tell and
// Cover's search ask this, so every reason to ring someone goes here.
pub fn must_tell(fixture: Fixture, told: read Seat?, now: Aboard?) -> Bool {
  at = now else return is_another_trip(told, none)
  seat = Seat.on_route(at.leg, at.route, at.minutes, at.stop)
  is_driver = at.stop == 0
  is_another_trip(told, seat)
    or has_new_address(told, seat)
    or (is_driver and at.leg == :out and not new_pickups(told, at.route, at.minutes).is_empty())
    or (is_driver and at.leg == :home and leaves_too_soon(told, fixture, at.route))
}

// Whether the car, the time or the people differ.
pub fn is_another_trip(told: read Seat?, now: read Seat?) -> Bool {
  (some(was), some(seat)) = (told, now) else return (told is none) != (now is none)
  was.driver != seat.driver
    or is_another_time(was.minute, seat.minute)
    or not are_same_children(was.children, seat.children)
    or not (are_among(was.passengers, seat.passengers)
      and are_among(seat.passengers, was.passengers))
}

fn is_another_time(told: Int, now: Int) -> Bool { now < told or now - most_minutes_late > told }

// A child is known only by name, and two may share one.
fn are_same_children(these: [Text], those: [Text]) -> Bool { these.sorted() == those.sorted() }

fn are_among(riders: [Rider], others: [Rider]) -> Bool {
  riders.all(rider => {
    others.any(other => other.id == rider.id and are_same_children(other.children, rider.children))
  })
}

fn has_new_address(told: read Seat?, now: Seat) -> Bool {
  claim if not result and told is some(was) and are_among(now.passengers, was.passengers) {
    knows_addresses(was, now)
  }

  was = told else return false
  now.passengers.any(rider => new_address(was.passengers, rider) is not none)
}

pub data NewAddress { key id: FanId, name: Text, was: Text, now: Text }

// Where this passenger is now collected, if that isn't where their driver was told.
fn new_address(told: [Rider], rider: Rider) -> NewAddress? {
  was = try told.first_where(it => it.id == rider.id)?.address
  now = try rider.address
  if was == now { none } else { NewAddress { id: rider.id, name: rider.name, was, now } }
}

pub data NewPickup { key id: FanId, name: Text, was: Int, now: Int }

// The pickups on a route out that its driver has to be told of. Even a small delay counts if the
// passenger isn't ready at the old time, since the driver wouldn't know to wait.
fn new_pickups(told: read Seat?, route: [Fan], minutes: [Int]) -> List<NewPickup> {
  require minutes.size == route.size
  claim if result.is_empty() { suits(told, route, minutes) }

  var found = List<NewPickup>()
  for stop, fan in route {
    was = told?.pickup(fan.id) else continue
    if is_another_time(was, minutes[stop]) or not fan.is_ready_at(was) {
      found.push(NewPickup { id: fan.id, name: fan.name, was, now: minutes[stop] })
    }
  }

  found
}

// Whether the driver of a route home was told to leave the ground before a passenger can.
fn leaves_too_soon(told: read Seat?, fixture: Fixture, route: [Fan]) -> Bool {
  require route.size > 0

  minute = told?.minute else return false
  route[1..].any(fan => minute < fixture.full_time() + fan.leaving.earliest)
}

// Someone to ring, and what their entry shows.
pub data Call { fan: Fan, told: Arrangements, now: Arrangements, new_pickups: List<NewPickup> }

// The list to tell.
pub fn calls_for(told: Told, plan: Plan, fans: [Fan]) -> List<Call> {
  claim every fan in fans {
    not fan.is_coming()
      or result.any(call => call.fan == fan)
      or knows_their_day(told, plan, fan.id)
  }

  fans
    .filter(fan => fan.is_coming() and is_listed(told, plan, fan.id))
    .map(fan => Call.of(plan, fan, told.to(fan.id)))
}

fn is_listed(told: Told, plan: Plan, id: FanId) -> Bool {
  claim result or knows_their_day(told, plan, id)

  known = told.to(id)
  must_tell_of_trip(plan, :out, id, known.out) or must_tell_of_trip(plan, :home, id, known.home)
}

fn must_tell_of_trip(plan: Plan, leg: Leg, id: FanId, told: read Seat?) -> Bool {
  claim result or knows_trip(plan, leg, id, told)

  ride = plan.car_with(leg, id)?.ride(leg) else return must_tell(plan.fixture, told, none)
  stop = ride.fans.find_where(fan => fan.id == id) else panic("their car carries them")
  minutes = seat_minutes(ride)
  must_tell(plan.fixture, told, Aboard { leg, route: ride.fans, minutes, stop })
}

fn Call.of(plan: Plan, fan: Fan, told: Arrangements) -> Call {
  pickups = driven_by(plan, :out, fan.id).map(ride => new_pickups(told.out, ride.fans, ride.times))
  Call { fan, told, now: Arrangements.of(plan, fan.id), new_pickups: pickups else [] }
}

// The trip that this adult makes, if it's in their own car.
fn driven_by(plan: Plan, leg: Leg, id: FanId) -> read Ride? {
  car = try plan.car_with(leg, id)
  if car.driver.id == id { car.ride(leg) } else { none }
}

pub fn Call.new_addresses(self) -> List<NewAddress> {
  told = @told.passengers()
  @now.passengers().filter_map(rider => new_address(told, rider))
}
