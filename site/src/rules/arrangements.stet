// What each adult has to know about their day, and the saved record of what they were last told.
import json { Json }
import ./fan { Fan, FanId, Leg }
import ./plan { Plan }
import ./ride { Ride }

// An adult and the children who are with them. The name is kept in case they leave the club.
// `pickup` is when the car is at their door, so there's none coming home. An older record may have
// none going out either, and no address, which isn't the same as a blank one.
pub data Rider is Json {
  id: FanId,
  name: Text,
  children: List<Text>,
  address: Text? = none,
  pickup: Int? = none,
}

fn Rider.of(fan: Fan, pickup: Int? = none) -> Rider {
  children = fan.children.filter(child => child.is_coming).map(child => child.name)
  Rider { id: fan.id, name: fan.name, children, address: fan.address, pickup }
}

// One adult's place on one trip. `minute` is when the car is at their door going out, or leaves the
// ground coming home. Only a driver has `passengers`.
pub data Seat is Json {
  driver: FanId,
  driver_name: Text,
  minute: Int,
  children: List<Text>,
  passengers: List<Rider>,
}

pub fn Seat.of(ride: Ride, stop: Int) -> Seat {
  require 0 <= stop < ride.fans.size
  claim result.driver == ride.fans[0].id
  claim result.minute == if ride.leg == :out { ride.times[stop] } else { ride.at_ground }
  claim if stop == 0 and ride.leg == :out {
    every at in 1..ride.fans.size { result.pickup(ride.fans[at].id) == ride.times[at] }
  }

  Seat.on_route(ride.leg, ride.fans, seat_minutes(ride), stop)
}

// The `minute` of each one's seat on this ride.
pub fn seat_minutes(ride: Ride) -> List<Int> {
  if ride.leg == :out { ride.times } else { ride.times.map(_ => ride.at_ground) }
}

// `minutes` has the `minute` of each one's seat.
pub fn Seat.on_route(leg: Leg, route: [Fan], minutes: [Int], stop: Int) -> Seat {
  require 0 <= stop < route.size and minutes.size == route.size

  Seat {
    driver: route[0].id,
    driver_name: route[0].name,
    minute: minutes[stop],
    children: Rider.of(route[stop]).children,
    passengers: List.filled_by(
      if stop == 0 { route.size - 1 } else { 0 },
      at => Rider.of(route[at + 1], pickup: if leg == :out { minutes[at + 1] } else { none }),
    ),
  }
}

// When this passenger is to be collected, if that's known.
pub fn Seat.pickup(self, id: FanId) -> Int? { @passengers.first_where(it => it.id == id)?.pickup }

pub data Arrangements is Json { out: Seat? = none, home: Seat? = none }

pub fn Arrangements.of(plan: Plan, id: FanId) -> Arrangements {
  Arrangements { out: seat_in(plan, :out, id), home: seat_in(plan, :home, id) }
}

pub fn seat_in(plan: Plan, leg: Leg, id: FanId) -> Seat? {
  ride = try plan.car_with(leg, id)?.ride(leg)
  Seat.of(ride, try ride.fans.find_where(fan => fan.id == id))
}

pub fn Arrangements.seat(self, leg: Leg) -> read Seat? {
  match leg {
    :out => @out
    :home => @home
  }
}

// Those whom a driver carries on either trip, once each.
pub fn Arrangements.passengers(self) -> List<Rider> {
  (out, home) = (@out?.passengers else [], @home?.passengers else [])
  out + home.filter(rider => not out.any(it => it.id == rider.id))
}

// What each adult was last told about one match.
pub data Told is Json { by_adult: Map<FanId, Arrangements> = Map() }

// The record once everyone has been told of this plan.
pub fn Told.all_of(plan: Plan, fans: [Fan]) -> Told {
  Told { by_adult: Map.of(fans, fan => (fan.id, Arrangements.of(plan, fan.id))) }
}

// Someone who has joined since counts as told of no seat.
pub fn Told.to(self, id: FanId) -> Arrangements { @by_adult.get(id) else Arrangements {} }
