import random
import ./fan { Car, Child }
import ./fixture { Fixture }
import ./helpers {
  driver, leaving_within, planned_club, random_fans, test_fixture, walker, with_children,
}
import ./message_model { expected_messages }
import ./money { Currency, Rounding }

fn messages(club: Club) -> List<Text> {
  plan = club.plan()
  plan.cars.map(car => for_car(club, plan, car))
}

test "cars that go one way say so, and say how each passenger makes the other trip" {
  ann = Fan {
    ..with_children(driver(1, "Ann", 100, seats: 7), ["Kit"]),
    travel: :out_only,
    address: "1 High Street",
  }

  bo = Fan { ..leaving_within(driver(2, "Bo", 200, seats: 6), 30, 60), travel: :home_only }
  var cy = Fan {
    ..with_children(walker(3, "Cy", 400), ["Lou", "Max", "Ned"]),
    address: "3 Mill Lane",
  }

  cy.children.insert(1, Child { name: "Pip", is_coming: false })
  di = Fan { ..walker(4, "Di", 600), travel: :out_only }
  ed = Fan { ..leaving_within(walker(5, "Ed", 700), 45, 90), travel: :home_only }
  [out, home] = messages(planned_club([ann, bo, cy, di, ed])).sorted() else panic("two cars go")
  expect out == """
    Ann's car
    Away at Rovers, kick-off 15:00

    Out
    12:09 Ann with Kit, driving
    12:26 Cy with Lou, Max and Ned, 3 Mill Lane (home with Bo)
    12:38 Di (out only)
    14:00 Reach the ground

    Home
    This car doesn't make this trip.

    Fuel: £9.70 for 97.0 km
    Ann covers £2.77
    Cy pays Ann £5.54
    Di pays Ann £1.39
    """

  expect home == """
    Bo's car
    Away at Rovers, kick-off 15:00

    Out
    This car doesn't make this trip.

    Home
    17:45 Leave the ground
    19:02 Ed (home only)
    19:19 Cy with Lou, Max and Ned, 3 Mill Lane (out with Ann)
    19:31 Bo, driving

    Fuel: £9.40 for 94.0 km
    Bo covers £1.56
    Cy pays Bo £6.27
    Ed pays Bo £1.57
    """
}

test "a long trip's message says which day each time is on" {
  var club = planned_club([driver(1, "Ann", 100), walker(2, "Bo", 400)])
  club.currency = :euro
  club.set_fixture(Fixture {
    ..test_fixture,
    opponent: "",
    kickoff: 12 * 60,
    road_km: 900,
    road_minutes: 620,
  })

  expect messages(club)[0] == """
    Ann's car
    The next away match, kick-off 12:00

    Out
    23:51 the day before Ann, driving
    00:08 Bo
    11:00 Reach the ground

    Home
    14:00 Leave the ground
    00:52 next day Bo
    01:09 next day Ann, driving

    Fuel: €185.40 for 1,854.0 km
    Ann covers €92.70
    Bo pays Ann €92.70
    """
}

fn random_club(seed: Int) -> Club {
  var rng = random.new(seed)
  var fans = random_fans(edit rng, 9)
  for edit fan in fans {
    if rng.chance(0.5) { fan.address = "{Int(fan.id)} Mill Lane" }
    if edit fan.car is some(car) { car.detour_km += 10 }
  }

  var club = planned_club(fans)
  club.currency = Currency.all[rng.below(3)]
  if rng.chance(0.5) {
    club.set_fixture(Fixture {
      ..test_fixture,
      kickoff: rng.below(1440),
      road_km: rng.below(2001),
      road_minutes: rng.below(721),
      map_km: rng.between(1, 40),
    })
  }

  club
}

test "every car's whole message agrees with a plain model" (seed: u32) {
  set_time_limit(120s)
  var club = random_club(seed)
  for rounding in Rounding.all {
    club.rounding = rounding
    expect messages(club) == expected_messages(club)
  }
}

test "a message agrees with the model in cars so cheap that the nearest steps would pass the cost" {
  set_time_limit(120s)
  var rng = random.new(each(0..12))
  passengers = random_fans(edit rng, 7).map(fan => Fan { ..leaving_within(fan, 0, 60), car: none })
  ann = driver(9, "Ann", 100, seats: 9, detour_km: 100)
  var club = planned_club([ann] + passengers)
  club.rounding = :hundred_cents
  for cents_per_100_km in 0..400 by 10 {
    club.save_fan(Fan { ..ann, car: Car { seats: 9, detour_km: 100, cents_per_100_km } })
    expect messages(club) == expected_messages(club)
  }
}

test "a share that comes to nothing is only put in words when a step is chosen" {
  ann = Fan { ..driver(1, "Ann", 100), car: Car { cents_per_100_km: 0 } }
  var club = planned_club([ann, walker(2, "Bo", 400)])
  expect messages(club)[0].ends_with("for 194.0 km\nAnn covers £0.00\nBo pays Ann £0.00")
  club.rounding = :ten_cents
  expect messages(club)[0]
    .ends_with("for 194.0 km, shares rounded to £0.10\nAnn covers £0.00\nBo has nothing to pay")
}

// How many lines name this person, in the part of each message that's about this leg.
fn mentions(texts: [Text], leg: Leg, name: Str) -> Int {
  texts.sum(
    text => text.split_text("\n\n")
      .list()[1 + Int(leg)]
      .lines()
      .count(line => line.cut('(').0.contains(name))
  )
}

test "between them, the messages list each traveler once for each trip, and nobody else" (
  seed: u32,
  leg: Leg,
) {
  set_time_limit(120s)
  club = random_club(seed)
  (texts, plan) = (messages(club), club.plan())
  for fan in club.fans {
    travels = plan.is_seated(fan.id) and fan.wants(leg)
    expect mentions(texts, leg, fan.name) == if travels { 1 } else { 0 }
    for child in fan.children {
      expect mentions(texts, leg, child.name) == if travels and child.is_coming { 1 } else { 0 }
    }
  }
}
