// What each adult has to know about their day, and who has yet to hear of a change to it.
import json { Json }
import ./fan { Fan, FanId, Leg }
import ./fixture { Fixture }
import ./plan { Plan }
import ./ride { Ride }

part arrangements_proofs

// A short wait isn't worth a call.
const most_minutes_late = 10

fn is_another_time(told: Int, now: Int) -> Bool { now < told or now - most_minutes_late > told }

// An adult and the children who are with them. The name is kept in case they leave the club.
// `pickup` is when the car is at their door, so there's none coming home. An older record may have
// none going out either, and no address, which isn't the same as a blank one.
pub data Rider is Json {
  id: FanId,
  name: Text,
  children: List<Text>,
  address: Text? = none,
  pickup: Int? = none,
}

fn Rider.of(fan: Fan, pickup: Int? = none) -> Rider {
  children = fan.children.filter(child => child.is_coming).map(child => child.name)
  Rider { id: fan.id, name: fan.name, children, address: fan.address, pickup }
}

pub data NewAddress { key id: FanId, name: Text, was: Text, now: Text }

// Where this passenger is now collected, if that isn't where their driver was told.
fn Rider.new_address(self, told: [Rider]) -> NewAddress? {
  was = try told.first_where(it => it.id == @id)?.address
  now = try @address
  if was == now { none } else { NewAddress { id: @id, name: @name, was, now } }
}

// One adult's place on one trip. `minute` is when the car is at their door going out, or leaves the
// ground coming home. Only a driver has `passengers`.
pub data Seat is Json {
  driver: FanId,
  driver_name: Text,
  minute: Int,
  children: List<Text>,
  passengers: List<Rider>,
}

pub fn Seat.of(ride: Ride, stop: Int) -> Seat {
  require 0 <= stop < ride.fans.size
  claim result.driver == ride.fans[0].id
  claim result.minute == if ride.leg == :out { ride.times[stop] } else { ride.at_ground }
  claim if stop == 0 and ride.leg == :out {
    every at in 1..ride.fans.size { result.pickup(ride.fans[at].id) == ride.times[at] }
  }

  minutes = if ride.leg == :out { ride.times } else { ride.times.map(_ => ride.at_ground) }
  Seat.on_route(ride.leg, ride.fans, minutes, stop)
}

// `minutes` has the `minute` of each one's seat.
pub fn Seat.on_route(leg: Leg, route: [Fan], minutes: [Int], stop: Int) -> Seat {
  require 0 <= stop < route.size and minutes.size == route.size

  Seat {
    driver: route[0].id,
    driver_name: route[0].name,
    minute: minutes[stop],
    children: Rider.of(route[stop]).children,
    passengers: List.filled_by(
      if stop == 0 { route.size - 1 } else { 0 },
      at => Rider.of(route[at + 1], pickup: if leg == :out { minutes[at + 1] } else { none }),
    ),
  }
}

// When this passenger is to be collected, if that's known.
pub fn Seat.pickup(self, id: FanId) -> Int? { @passengers.first_where(it => it.id == id)?.pickup }

// Whether someone who was told of one seat has to be told of the other.
pub fn is_news(told: read Seat?, now: Seat?) -> Bool {
  claim if not result and told is some(was) and now is some(seat) { knows_addresses(was, seat) }

  if is_another_trip(told, now) { return true }
  (some(was), some(seat)) = (told, now) else return false
  seat.passengers.any(rider => rider.new_address(was.passengers) is not none)
}

spec fn knows_addresses(told: Seat, now: Seat) -> Bool {
  every rider in now.passengers {
    rider.address is none or is_known(told, rider.id, rider.address)
  }
}

// The driver was told of this passenger, and at this address if any was recorded.
pub spec fn is_known(told: Seat, id: FanId, address: Text?) -> Bool {
  any rider in told.passengers {
    rider.id == id and (rider.address is none or rider.address == address)
  }
}

// Whether the car, the time or the people differ.
pub fn is_another_trip(told: read Seat?, now: Seat?) -> Bool {
  (some(was), some(seat)) = (told, now) else return (told is none) != (now is none)
  was.driver != seat.driver
    or is_another_time(was.minute, seat.minute)
    or not are_same_children(was.children, seat.children)
    or not (are_among(was.passengers, seat.passengers)
      and are_among(seat.passengers, was.passengers))
}

// A child is known only by name, and two may share one.
fn are_same_children(these: [Text], those: [Text]) -> Bool { these.sorted() == those.sorted() }

fn are_among(riders: [Rider], others: [Rider]) -> Bool {
  riders.all(rider => {
    others.any(other => other.id == rider.id and are_same_children(other.children, rider.children))
  })
}

pub data NewPickup { key id: FanId, name: Text, was: Int, now: Int }

// The pickups on a route out that its driver has to be told of. Even a small delay counts if the
// passenger isn't ready at the old time, since the driver wouldn't know to wait.
pub fn new_pickups(told: read Seat?, route: [Fan], minutes: [Int]) -> List<NewPickup> {
  require minutes.size == route.size
  claim if result.is_empty() { suits(told, route, minutes) }

  var found = List<NewPickup>()
  for stop, fan in route {
    was = told?.pickup(fan.id) else continue
    if is_another_time(was, minutes[stop]) or not fan.is_ready_at(was) {
      found.push(NewPickup { id: fan.id, name: fan.name, was, now: minutes[stop] })
    }
  }

  found
}

// The time that the driver was told for each door is near enough, and suits whoever lives there.
spec fn suits(told: Seat?, route: [Fan], minutes: [Int]) -> Bool {
  every stop, fan in route {
    if told?.pickup(fan.id) is some(was) {
      was <= minutes[stop] <= was + 10 and fan.is_ready_at(was)
    }
  }
}

// Whether the driver of a route home was told to leave the ground before a passenger can.
pub fn leaves_too_soon(told: read Seat?, fixture: Fixture, route: [Fan]) -> Bool {
  require route.size > 0

  minute = told?.minute else return false
  route[1..].any(fan => minute < fixture.full_time() + fan.leaving.earliest)
}

pub data Arrangements is Json { out: Seat? = none, home: Seat? = none }

pub fn Arrangements.of(plan: Plan, id: FanId) -> Arrangements {
  Arrangements { out: seat_in(plan, :out, id), home: seat_in(plan, :home, id) }
}

fn seat_in(plan: Plan, leg: Leg, id: FanId) -> Seat? {
  ride = try plan.car_with(leg, id)?.ride(leg)
  Seat.of(ride, try ride.fans.find_where(fan => fan.id == id))
}

// The trip that this adult makes, if it's in their own car.
fn driven_by(plan: Plan, leg: Leg, id: FanId) -> read Ride? {
  car = try plan.car_with(leg, id)
  if car.driver.id == id { car.ride(leg) } else { none }
}

pub fn Arrangements.seat(self, leg: Leg) -> read Seat? {
  match leg {
    :out => @out
    :home => @home
  }
}

// Those whom a driver carries on either trip, once each.
fn Arrangements.passengers(self) -> List<Rider> {
  (out, home) = (@out?.passengers else [], @home?.passengers else [])
  out + home.filter(rider => not out.any(it => it.id == rider.id))
}

// What each adult was last told about one match.
pub data Told is Json { by_adult: Map<FanId, Arrangements> = Map() }

// The record once everyone has been told of this plan.
pub fn Told.all_of(plan: Plan, fans: [Fan]) -> Told {
  Told { by_adult: Map.of(fans, fan => (fan.id, Arrangements.of(plan, fan.id))) }
}

// Someone who has joined since counts as told of no seat.
pub fn Told.to(self, id: FanId) -> Arrangements { @by_adult.get(id) else Arrangements {} }

// Someone to ring.
pub data Call { fan: Fan, told: Arrangements, now: Arrangements, new_pickups: List<NewPickup> }

fn Call.of(plan: Plan, fan: Fan, told: Arrangements) -> Call {
  pickups = driven_by(plan, :out, fan.id).map(ride => new_pickups(told.out, ride.fans, ride.times))
  Call { fan, told, now: Arrangements.of(plan, fan.id), new_pickups: pickups else [] }
}

fn Call.is_needed(self, plan: Plan) -> Bool {
  is_news(@told.out, @now.out)
    or is_news(@told.home, @now.home)
    or not @new_pickups.is_empty()
    or (driven_by(plan, :home, @fan.id) is some(ride)
      and leaves_too_soon(@told.home, plan.fixture, ride.fans))
}

pub fn Call.new_addresses(self) -> List<NewAddress> {
  told = @told.passengers()
  @now.passengers().filter_map(rider => rider.new_address(told))
}

// The plan has them in this driver's car, no earlier than this and at most ten minutes later.
pub spec fn is_as_promised(plan: Plan, leg: Leg, id: FanId, driver: FanId, minute: Int) -> Bool {
  any car in plan.cars {
    car.driver.id == driver and car.ride(leg) is some(ride) and any stop, fan in ride.fans {
      fan.id == id
        and minute <= (if leg == :out { ride.times[stop] } else { ride.at_ground }) <= minute + 10
    }
  }
}

// Nobody who's left off the list waits for a car that isn't coming, or has been and gone.
pub proof fn nobody_is_missed(told: Told, plan: Plan, fans: [Fan], fan: Fan, leg: Leg) {
  require fans.has(fan) and fan.is_coming()
  require not told.calls(plan, fans).any(call => call.fan == fan)
  claim match told.to(fan.id).seat(leg) {
    some(seat) => is_as_promised(plan, leg, fan.id, seat.driver, seat.minute)
    none => not plan.cars.any(car => car.carries(leg, fan.id))
  }

  has_no_news(told, plan, fans, fan, leg)
}

// No driver who's left off the list goes to an address that a passenger has since changed.
pub proof fn no_address_is_missed(told: Told, plan: Plan, fans: [Fan], driver: Fan, leg: Leg) {
  require fans.has(driver) and driver.is_coming()
  require not told.calls(plan, fans).any(call => call.fan == driver)
  claim if told.to(driver.id).seat(leg) is some(seat)
      and plan.car_with(leg, driver.id) is some(car)
      and car.driver.id == driver.id {
    every fan in car.aboard(leg)[1..] { is_known(seat, fan.id, fan.address) }
  }

  has_no_news(told, plan, fans, driver, leg)
  has_first_seat(plan, leg, driver)
  if told.to(driver.id).seat(leg) is some(seat) and drives(plan, leg, driver) is some(ride) {
    now = Seat.of(ride, 0)
    prove every at, fan in ride.fans[1..] {
      now.passengers[at].id == fan.id and now.passengers[at].address == fan.address
    }

    prove every at in 0..ride.fans.size - 1 {
      is_known(seat, now.passengers[at].id, now.passengers[at].address)
    }
  }
}

// A driver who was told of an earlier plan, and is left off the list, is due at each door no
// earlier than they were then, and at most ten minutes later.
pub proof fn no_pickup_is_missed(told: Told, earlier: Plan, plan: Plan, fans: [Fan], driver: Fan) {
  require told.to(driver.id) == Arrangements.of(earlier, driver.id)
  require fans.has(driver) and driver.is_coming()
  require not told.calls(plan, fans).any(call => call.fan == driver)
  claim if drives(earlier, :out, driver) is some(was) and drives(plan, :out, driver) is some(now) {
    every then in 1..was.fans.size {
      every stop in 1..now.fans.size {
        was.fans[then].id != now.fans[stop].id
          or was.times[then] <= now.times[stop] <= was.times[then] + 10
      }
    }
  }

  has_no_news(told, plan, fans, driver, :out)
  has_first_seat(plan, :out, driver)
}

// A driver who's left off the list, and keeps to the times that they were told, never leaves the
// ground or calls at a door before a passenger can go.
pub proof fn nobody_is_left_behind(told: Told, plan: Plan, fans: [Fan], driver: Fan) {
  require fans.has(driver) and driver.is_coming()
  require not told.calls(plan, fans).any(call => call.fan == driver)
  claim if drives(plan, :home, driver) is some(ride) {
    told.to(driver.id).home is some(seat) and every fan in ride.fans[1..] {
      seat.minute >= plan.fixture.kickoff + plan.fixture.match_minutes + fan.leaving.earliest
    }
  }

  claim if drives(plan, :out, driver) is some(ride) {
    told.to(driver.id).out is some(seat) and every fan in ride.fans[1..] {
      if seat.pickup(fan.id) is some(minute) and fan.ready_at is some(ready) { minute >= ready }
    }
  }

  has_no_news(told, plan, fans, driver, :out)
  has_no_news(told, plan, fans, driver, :home)
}

// The trip that this adult makes, if it's in their own car.
spec fn drives(plan: Plan, leg: Leg, driver: Fan) -> Ride? {
  car = try plan.car_with(leg, driver.id)
  if car.driver.id == driver.id { car.ride(leg) } else { none }
}

pub fn Told.calls(self, plan: Plan, fans: [Fan]) -> List<Call> {
  fans
    .filter(fan => fan.is_coming())
    .map(fan => Call.of(plan, fan, @to(fan.id)))
    .filter(call => call.is_needed(plan))
}
