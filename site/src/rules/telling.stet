// Who has yet to hear of a change. It compares what each adult was told with what's so now.
import ./arrangements { Arrangements, Rider, Seat, Told, seat_in }
import ./fan { Fan, FanId, Leg }
import ./fixture { Fixture }
import ./plan { Plan }
import ./ride { Ride }

part telling_proofs

// A short wait isn't worth a call.
const most_minutes_late = 10

fn is_another_time(told: Int, now: Int) -> Bool { now < told or now - most_minutes_late > told }

pub data NewAddress { key id: FanId, name: Text, was: Text, now: Text }

// Where this passenger is now collected, if that isn't where their driver was told.
fn new_address(told: [Rider], rider: Rider) -> NewAddress? {
  was = try told.first_where(it => it.id == rider.id)?.address
  now = try rider.address
  if was == now { none } else { NewAddress { id: rider.id, name: rider.name, was, now } }
}

// Whether someone who was told of one seat has to be told of the other.
pub fn is_news(told: read Seat?, now: Seat?) -> Bool {
  claim if not result and told is some(was) and now is some(seat) { knows_addresses(was, seat) }

  if is_another_trip(told, now) { return true }
  (some(was), some(seat)) = (told, now) else return false
  seat.passengers.any(rider => new_address(was.passengers, rider) is not none)
}

spec fn knows_addresses(told: Seat, now: Seat) -> Bool {
  every rider in now.passengers {
    rider.address is none or is_known(told, rider.id, rider.address)
  }
}

// The driver was told of this passenger, and at this address if any was recorded.
pub spec fn is_known(told: Seat, id: FanId, address: Text?) -> Bool {
  any rider in told.passengers {
    rider.id == id and (rider.address is none or rider.address == address)
  }
}

// Whether the car, the time or the people differ.
pub fn is_another_trip(told: read Seat?, now: Seat?) -> Bool {
  (some(was), some(seat)) = (told, now) else return (told is none) != (now is none)
  was.driver != seat.driver
    or is_another_time(was.minute, seat.minute)
    or not are_same_children(was.children, seat.children)
    or not (are_among(was.passengers, seat.passengers)
      and are_among(seat.passengers, was.passengers))
}

// A child is known only by name, and two may share one.
fn are_same_children(these: [Text], those: [Text]) -> Bool { these.sorted() == those.sorted() }

fn are_among(riders: [Rider], others: [Rider]) -> Bool {
  riders.all(rider => {
    others.any(other => other.id == rider.id and are_same_children(other.children, rider.children))
  })
}

pub data NewPickup { key id: FanId, name: Text, was: Int, now: Int }

// The pickups on a route out that its driver has to be told of. Even a small delay counts if the
// passenger isn't ready at the old time, since the driver wouldn't know to wait.
pub fn new_pickups(told: read Seat?, route: [Fan], minutes: [Int]) -> List<NewPickup> {
  require minutes.size == route.size
  claim if result.is_empty() { suits(told, route, minutes) }

  var found = List<NewPickup>()
  for stop, fan in route {
    was = told?.pickup(fan.id) else continue
    if is_another_time(was, minutes[stop]) or not fan.is_ready_at(was) {
      found.push(NewPickup { id: fan.id, name: fan.name, was, now: minutes[stop] })
    }
  }

  found
}

// The time that the driver was told for each door is near enough, and suits whoever lives there.
spec fn suits(told: Seat?, route: [Fan], minutes: [Int]) -> Bool {
  every stop, fan in route {
    if told?.pickup(fan.id) is some(was) {
      was <= minutes[stop] <= was + 10 and fan.is_ready_at(was)
    }
  }
}

// Whether the driver of a route home was told to leave the ground before a passenger can.
pub fn leaves_too_soon(told: read Seat?, fixture: Fixture, route: [Fan]) -> Bool {
  require route.size > 0

  minute = told?.minute else return false
  route[1..].any(fan => minute < fixture.full_time() + fan.leaving.earliest)
}

// The trip that this adult makes, if it's in their own car.
fn driven_by(plan: Plan, leg: Leg, id: FanId) -> read Ride? {
  car = try plan.car_with(leg, id)
  if car.driver.id == id { car.ride(leg) } else { none }
}

// Someone to ring.
pub data Call { fan: Fan, told: Arrangements, now: Arrangements, new_pickups: List<NewPickup> }

fn Call.of(plan: Plan, fan: Fan, told: Arrangements) -> Call {
  pickups = driven_by(plan, :out, fan.id).map(ride => new_pickups(told.out, ride.fans, ride.times))
  Call { fan, told, now: Arrangements.of(plan, fan.id), new_pickups: pickups else [] }
}

fn Call.is_needed(self, plan: Plan) -> Bool {
  is_news(@told.out, @now.out)
    or is_news(@told.home, @now.home)
    or not @new_pickups.is_empty()
    or (driven_by(plan, :home, @fan.id) is some(ride)
      and leaves_too_soon(@told.home, plan.fixture, ride.fans))
}

pub fn Call.new_addresses(self) -> List<NewAddress> {
  told = @told.passengers()
  @now.passengers().filter_map(rider => new_address(told, rider))
}

pub fn calls_for(told: Told, plan: Plan, fans: [Fan]) -> List<Call> {
  fans
    .filter(fan => fan.is_coming())
    .map(fan => Call.of(plan, fan, told.to(fan.id)))
    .filter(call => call.is_needed(plan))
}
