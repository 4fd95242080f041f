// What each car's message should say, written out slowly from the README. It takes just the order
// of the stops from the plan, and works out every time, distance and share for itself.
import ./club { Club }
import ./fan { Fan }
import ./sketch { Spot }

data Trips { driver: Fan, out: List<Fan>, home: List<Fan> }

// They're in the order of the plan's cars.
pub fn expected_messages(club: Club) -> List<Text> {
  cars = club.plan().cars
    .map(car => Trips { driver: car.driver, out: car.aboard(:out), home: car.aboard(:home) })
  cars.map(car => {
    title = if club.fixture.opponent == "" {
      "The next away match"
    } else {
      "Away at {club.fixture.opponent}"
    }

    lines = ["{car.driver.name}'s car", "{title}, kick-off {when(club.fixture.kickoff)}", "", "Out"]
      + out_lines(club, cars, car)
      + ["", "Home"]
      + home_lines(club, cars, car)
      + [""]
      + fuel_lines(club, car)
    lines.join("\n")
  })
}

fn out_lines(club: Club, cars: [Trips], car: Trips) -> List<Text> {
  if car.out.is_empty() { return ["This car doesn't make this trip."] }
  var minute = club.fixture.kickoff - club.fixture.minutes_early
  var lines: List<Text> = ["{when(minute)} Reach the ground"]
  minute -= club.fixture.road_minutes
  for at, fan in reverse car.out {
    minute -= minutes(hops(club, car.out)[at])
    note = match cars.first_where(other => other.home.has(fan)) {
      none => " (out only)"
      some(other) => if other == car { "" } else { " (home with {other.driver.name})" }
    }

    lines.insert(0, "{when(minute)} {who(car, fan, note)}")
  }

  lines
}

fn home_lines(club: Club, cars: [Trips], car: Trips) -> List<Text> {
  wait =
    car.home.map(fan => fan.leaving.earliest).max() else return ["This car doesn't make this trip."]
  var minute = club.fixture.kickoff + club.fixture.match_minutes + wait
  var lines: List<Text> = ["{when(minute)} Leave the ground"]
  minute += club.fixture.road_minutes
  for at, fan in reverse car.home {
    minute += minutes(hops(club, car.home)[at])
    note = match cars.first_where(other => other.out.has(fan)) {
      none => " (home only)"
      some(other) => if other == car { "" } else { " (out with {other.driver.name})" }
    }

    lines.push("{when(minute)} {who(car, fan, note)}")
  }

  lines
}

fn who(car: Trips, fan: Fan, note: Str) -> Text {
  var text = fan.name
  children = fan.children.filter(child => child.is_coming)
  for at, child in children {
    text += if at == 0 { " with " } else if at + 1 == children.size { " and " } else { ", " }
    text += child.name
  }

  if fan == car.driver { return "{text}, driving" }
  if fan.address == "" { text + note } else { "{text}, {fan.address}{note}" }
}

fn fuel_lines(club: Club, car: Trips) -> List<Text> {
  trips = [car.out, car.home].filter(route => not route.is_empty())
  meters = trips.sum(route => hops(club, route).sum() + club.fixture.road_km * 1000)
  cents = nearest(meters * (car.driver.car?.cents_per_100_km else 0), 100_000)
  tenths = nearest(meters, 100)
  var lines: List<Text> = [
    "Fuel: {money(club, cents)} for {(tenths / 10).with_commas()}.{tenths % 10} km",
  ]

  step = match club.rounding {
    :exact => return lines + exact_lines(club, car, cents)
    :ten_cents => 10
    :fifty_cents => 50
    :hundred_cents => 100
  }

  lines[0] += ", shares rounded to {money(club, step)}"
  lines + rounded_lines(club, car, cents, step)
}

fn exact_lines(club: Club, car: Trips, cents: Int) -> List<Text> {
  var lines = List<Text>()

  // Each pays what brings the total up to the seats so far, rounded down.
  riders = car.out + car.home
  all_seats = riders.sum(fan => seats(fan))
  var seats_so_far = 0, paid = 0
  for at, fan in riders {
    if riders[..at].has(fan) { continue }
    seats_so_far += seats(fan) * riders.count(other => other == fan)
    share = cents * seats_so_far / all_seats - paid
    paid += share
    verb = if fan == car.driver { "covers" } else { "pays {car.driver.name}" }
    lines.push("{fan.name} {verb} {money(club, share)}")
  }

  lines
}

fn rounded_lines(club: Club, car: Trips, cents: Int, step: Int) -> List<Text> {
  riders = car.out + car.home
  var passengers = List<Fan>()
  for fan in riders {
    if fan != car.driver and not passengers.has(fan) { passengers.push(fan) }
  }

  taken = passengers.map(fan => seats(fan) * riders.count(other => other == fan))
  paid = in_steps(cents, step, taken, riders.sum(fan => seats(fan)))
  var lines: List<Text> = ["{car.driver.name} covers {money(club, cents - paid.sum())}"]
  for at, fan in passengers {
    lines.push(
      if paid[at] == 0 {
        "{fan.name} has nothing to pay"
      } else {
        "{fan.name} pays {car.driver.name} {money(club, paid[at])}"
      }
    )
  }

  lines
}

// What passengers pay, given the seats that each took.
fn in_steps(cents: Int, step: Int, taken: [Int], all_seats: Int) -> List<Int> {
  wanted = taken.map(count => nearest(cents * count, all_seats * step) * step)
  if wanted.sum() <= cents { return wanted }

  // That would give the driver a profit, so those who were to go up take turns while there's room.
  overpaid = List.filled_by(taken.size, at => wanted[at] * all_seats - cents * taken[at])
  var paid = List.filled_by(taken.size, at => wanted[at] - if overpaid[at] > 0 { step } else { 0 })
  turns = List.filled_by(taken.size, at => at).sorted_by(at => (overpaid[at], -taken[at]))
  for next in turns {
    alike = turns.filter(at => taken[at] == taken[next] and paid[at] < wanted[at])
    if paid.sum() + alike.size * step > cents { continue }
    for at in alike { paid[at] = wanted[at] }
  }

  paid
}

fn seats(fan: Fan) -> Int { 1 + fan.children.filter(child => child.is_coming).size }

fn nearest(amount: Int, unit: Int) -> Int { (2 * amount + unit) / (2 * unit) }

// The meters from each home to the next, and from the last to the road out.
fn hops(club: Club, route: [Fan]) -> List<Int> {
  spots: List<Spot> = route.map(fan => fan.home) + [club.fixture.road_out]
  List.filled_by(route.size, at => {
    (across, down) = (spots[at].x - spots[at + 1].x, spots[at].y - spots[at + 1].y)
    F64(across * across + down * down).sqrt().ceil().to_int_clamped(0, 9999) * club.fixture.map_km
  })
}

fn minutes(meters: Int) -> Int { (meters + 599) / 600 + 2 }

fn when(minute: Int) -> Text {
  if minute < 0 { return "{when(minute + 1440)} the day before" }
  if minute >= 1440 { return "{when(minute - 1440)} next day" }
  "{(minute / 60).zero_pad(2)}:{(minute % 60).zero_pad(2)}"
}

fn money(club: Club, cents: Int) -> Text {
  sign = match club.currency {
    :pound => "£"
    :euro => "€"
    :dollar => "$"
  }

  "{sign}{(cents / 100).with_commas()}.{cents / 10 % 10}{cents % 10}"
}
