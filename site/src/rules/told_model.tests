// Who has to be told, worked out from two clubs by the ticket's words. It uses none of the code in
// arrangements.stet.
import ./fan { Fan, FanId, Leg }
import ./plan { Plan }

// Each person is their adult's id, and a name if they're a child. A driver also has to know each
// passenger's address.
data Trip { driver: FanId, minute: Int, people: List<(Int, Text)>, addresses: List<(Int, Text)> }

fn people(fan: Fan) -> List<(Int, Text)> {
  var found: List<(Int, Text)> = [(Int(fan.id), "")]
  for child in fan.children {
    if child.is_coming { found.push((Int(fan.id), child.name)) }
  }

  found
}

fn trip(plan: Plan, leg: Leg, id: FanId) -> Trip? {
  for car in plan.cars {
    ride = car.ride(leg) else continue
    stop = ride.stops().first_where(it => it.fan.id == id) else continue
    in_their_care = if stop.is_driver { ride.fans.flat_map(people) } else { people(stop.fan) }
    passengers = ride.fans.filter(fan => stop.is_driver and fan.id != id)
    return Trip {
      driver: car.driver.id,
      minute: if leg == :out { stop.minute } else { ride.at_ground },
      people: in_their_care.sorted(),
      addresses: passengers.map(fan => (Int(fan.id), fan.address)).sorted(),
    }
  }

  none
}

fn is_as_told(told: Trip?, now: Trip?) -> Bool {
  was = told else return now is none
  any delay in 0..=10 { now == Trip { ..was, minute: was.minute + delay } }
}

// The names of those to tell, if everyone was told of the earlier plan.
pub fn expected_calls(earlier: Plan, plan: Plan, fans: [Fan]) -> List<Text> {
  fans
    .filter(fan => fan.travel is not :absent | :away)
    .filter(
      fan => not Leg.all.all(leg => is_as_told(trip(earlier, leg, fan.id), trip(plan, leg, fan.id)))
    )
    .map(fan => fan.name)
}
