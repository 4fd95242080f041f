// Small clubs for tests, on a map where the sums are easy to do by hand.
import random
import ./club { Club }
import ./fan { Car, Child, Fan, FanId, Leaving, Leg, Travel }
import ./fixture { Fixture }
import ./plan { Plan }
import ./sketch { Spot }

// 100 units are 3 km, which take 5 minutes. The cars pass the road out at 13:00, and full time is
// 17:00.
pub const test_fixture = Fixture {
  opponent: "Rovers",
  minutes_early: 60,
  road_out: Spot { x: 1000, y: 300 },
  road_km: 70,
  map_km: 30,
}

pub fn walker(id: Int, name: Str, x: Int, y: Int = 300) -> Fan {
  Fan { id: FanId(id), name, home: Spot { x, y } }
}

pub fn driver(
  id: Int,
  name: Str,
  x: Int,
  y: Int = 300,
  seats: Int = 4,
  detour_km: Int = 10,
) -> Fan {
  Fan { ..walker(id, name, x, y: y), car: Car { seats, detour_km, cents_per_100_km: 1000 } }
}

pub fn with_children(fan: Fan, names: [Str]) -> Fan {
  Fan { ..fan, children: names.map(name => Child { name }) }
}

pub fn leaving_within(fan: Fan, earliest: Int, latest: Int) -> Fan {
  Fan { ..fan, leaving: Leaving { earliest, latest } }
}

// Fans with every kind of need, who live close enough to share cars much of the time.
pub fn random_fans(edit rng: random.Rng, count: Int) -> List<Fan> {
  var fans = List<Fan>()
  for id in 0..count {
    var fan = walker(id, "Fan {id}", rng.below(9) * 100, y: rng.between(1, 5) * 100)
    if rng.chance(0.5) {
      fan.car = Car {
        seats: rng.between(1, 6),
        detour_km: rng.below(25),
        cents_per_100_km: rng.below(2000),
        is_offered: rng.chance(0.9),
      }
    }

    if rng.chance(0.3) { fan.travel = Travel.all[rng.below(Travel.all.size)] }
    if rng.chance(0.3) { fan.ready_at = rng.between(11 * 60 + 45, 12 * 60 + 45) }
    for child in 0..rng.below(5) - 2 {
      fan.children.push(Child { name: "Child {id}.{child}", is_coming: rng.chance(0.8) })
    }

    earliest = rng.below(3) * 30
    fan.leaving = Leaving { earliest, latest: earliest + rng.below(4) * 30 }
    fan.drives = rng.below(5)
    fans.push(fan)
  }

  fans
}

pub fn orders(fans: [Fan]) -> List<List<Fan>> {
  if fans.is_empty() { return [[]] }
  fans.flat_map(first => orders(fans.filter(fan => fan != first)).map(rest => [first] + rest))
}

// Each car as its route out and its route home, such as "Ann Bo / Ann".
pub fn seating(plan: Plan) -> List<Text> {
  plan.cars.map(
    car => Leg.all.map(leg => car.aboard(leg).map(fan => fan.name).join(" ")).join(" / ")
  )
}

pub fn unplanned_club(fans: [Fan]) -> Club {
  var club = Club()
  club.set_fixture(test_fixture)
  for fan in fans { club.save_fan(fan) }
  club
}

pub fn planned_club(fans: [Fan]) -> Club {
  var club = unplanned_club(fans)
  club.replan()
  club
}

// Puts the cars back by a few minutes. Some people now can't go until just before their car does,
// or a little after it would have left the ground.
pub fn delay_a_little(edit club: Club, edit rng: random.Rng) {
  minutes_early = club.fixture.minutes_early - rng.below(4)
  club.set_fixture(Fixture { ..club.fixture, minutes_early })
  for car in club.plan().cars {
    if car.ride(:out) is some(ride) and rng.choice(ride.stops()) is some(stop) {
      club.change_fan(stop.fan.id, fan => fan.ready_at = stop.minute - rng.below(4))
    }

    if rng.chance(0.3) and rng.choice(car.aboard(:home)) is some(slow) {
      earliest = min(slow.leaving.earliest + rng.between(1, 4), slow.leaving.latest)
      club.change_fan(slow.id, fan => fan.leaving = Leaving { ..fan.leaving, earliest })
    }
  }
}

// A planned club in which a driver has just canceled. Most of the other cars that their passengers
// use are pinned, so that places are often being kept.
pub fn after_a_cancellation(seed: Int) -> Club {
  var rng = random.new(seed)
  var fans = random_fans(edit rng, 7)
  for edit fan in fans {
    if edit fan.car is some(car) { car.detour_km += 10 }
  }

  var club = planned_club(fans)
  plan = club.plan()
  quitter = rng.choice(plan.cars) else return club
  for car in plan.cars {
    shares_someone = car.everyone().any(fan => quitter.everyone().has(fan))
    club.set_pinned(car.driver.id, rng.chance(if shares_someone { 0.8 } else { 0.4 }))
  }

  if rng.chance(0.5) {
    club.change_fan(quitter.driver.id, fan => fan.withdraw_car())
  } else {
    club.change_fan(quitter.driver.id, fan => fan.travel = :absent)
  }

  // A volunteer who keeps the same hours can often bring the stranded back into their pinned cars.
  if rng.chance(0.6) {
    volunteer = driver(7, "Gus", rng.below(9) * 100, seats: rng.between(2, 5), detour_km: 30)
    club.save_fan(Fan {
      ..volunteer,
      travel: quitter.driver.travel,
      leaving: quitter.driver.leaving,
    })
  }

  club
}

// Ann takes people out and Bo brings them home. One of the two cancels, and the other is pinned.
pub fn with_a_carful_waiting(seed: Int) -> Club {
  var rng = random.new(seed)
  ann = Fan { ..driver(10, "Ann", 300, detour_km: 15), travel: :out_only }
  bo = Fan { ..driver(11, "Bo", 300, detour_km: 15), travel: :home_only }
  var club = planned_club([ann, bo] + random_fans(edit rng, 5).map(fan => Fan { ..fan, car: none }))
  for id in [ann.id, bo.id] { club.set_pinned(id, true) }
  club.remove_fan(if rng.chance(0.5) { ann.id } else { bo.id })
  club
}

// The same, but most of the passengers have cars. Someone who has driven far more may volunteer.
pub fn with_drivers_waiting(seed: Int) -> Club {
  var club = with_a_carful_waiting(seed)
  var rng = random.new(seed + 1000)
  for fan in club.fans.filter(it => it.car is none and rng.chance(0.6)) {
    club.save_fan(Fan { ..fan, car: Car { seats: rng.between(1, 4), detour_km: rng.below(25) } })
  }

  if rng.chance(0.5) {
    gus = driver(12, "Gus", rng.below(9) * 100, seats: rng.between(2, 5), detour_km: 30)
    club.save_fan(Fan { ..gus, drives: 9 })
  }

  club
}
