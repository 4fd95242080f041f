// Who has to be told, worked out from two plans by the README's rules for To tell. It uses none of
// the code in arrangements.stet or telling.stet.
import ./fan { Fan, FanId, Leg }
import ./plan { Plan }

// Each person is their adult's id, and a name if they're a child. A driver also has to know each
// passenger's address, and their times going out include each pickup's, in the order of
// `addresses`.
data Trip {
  driver: FanId,
  minutes: List<Int>,
  people: List<(Int, Text)>,
  addresses: List<(Int, Text)>,
}

fn people(fan: Fan) -> List<(Int, Text)> {
  var found: List<(Int, Text)> = [(Int(fan.id), "")]
  for child in fan.children {
    if child.is_coming { found.push((Int(fan.id), child.name)) }
  }

  found
}

fn trip(plan: Plan, leg: Leg, id: FanId) -> Trip? {
  for car in plan.cars {
    ride = car.ride(leg) else continue
    stop = ride.stops().first_where(it => it.fan.id == id) else continue
    in_their_care = if stop.is_driver { ride.fans.flat_map(people) } else { people(stop.fan) }
    doors =
      ride.stops().filter(it => stop.is_driver and not it.is_driver).sorted_by(it => Int(it.fan.id))
    return Trip {
      driver: car.driver.id,
      minutes: if leg == :out { ([stop] + doors).map(it => it.minute) } else { [ride.at_ground] },
      people: in_their_care.sorted(),
      addresses: doors.map(it => (Int(it.fan.id), it.fan.address)),
    }
  }

  none
}

fn is_as_told(told: Trip?, now: Trip?) -> Bool {
  (some(was), some(actual)) = (told, now) else return told == now
  actual == Trip { ..was, minutes: actual.minutes }
    and every at, minute in was.minutes { 0 <= actual.minutes[at] - minute <= 10 }
}

// Whether this adult drives, and would be too soon for a passenger if they kept to the earlier
// plan.
fn would_miss_someone(earlier: Plan, plan: Plan, leg: Leg, id: FanId) -> Bool {
  car = plan.cars.first_where(it => it.driver.id == id) else return false
  told = earlier.cars.first_where(it => it.driver.id == id)?.ride(leg) else return false
  car.aboard(leg).filter(fan => fan.id != id).any(fan => match leg {
    :out => told.stops()
      .any(stop => stop.fan.id == fan.id and stop.minute < (fan.ready_at else stop.minute))
    :home =>
      told.at_ground < plan.fixture.kickoff + plan.fixture.match_minutes + fan.leaving.earliest
  })
}

// The names of those to tell, if everyone was told of the earlier plan.
pub fn expected_calls(earlier: Plan, plan: Plan, fans: [Fan]) -> List<Text> {
  fans
    .filter(fan => fan.travel is not :absent | :away)
    .filter(fan => Leg.all.any(leg => {
      not is_as_told(trip(earlier, leg, fan.id), trip(plan, leg, fan.id))
        or would_miss_someone(earlier, plan, leg, fan.id)
    }))
    .map(fan => fan.name)
}
