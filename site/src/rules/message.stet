// The message for one car, in plain text that will paste into any chat.
import ./carpool { Carpool }
import ./clock
import ./club { Club }
import ./fan { Fan, Leg }
import ./fuel { Bill }
import ./plan { Plan }
import ./ride { Ride, Stop }
import ./words

pub fn for_car(club: Club, plan: Plan, car: Carpool) -> Text {
  heading =
    "{car.driver.name}'s car\n{club.fixture.title()}, kick-off {clock.text(club.fixture.kickoff)}"
  legs = Leg.all.map(leg => match car.ride(leg) {
    some(ride) => timetable(plan, ride)
    none => "{leg.label}\nThis car doesn't make this trip."
  })

  ([heading] + legs + [fuel_lines(club, car)]).join("\n\n")
}

fn timetable(plan: Plan, ride: Ride) -> Text {
  stops = ride.stops().map(stop => stop_line(plan, ride, stop)).join("\n")
  at_ground = clock.full_text(ride.at_ground)
  match ride.leg {
    :out => "Out\n{stops}\n{at_ground} Reach the ground"
    :home => "Home\n{at_ground} Leave the ground\n{stops}"
  }
}

fn stop_line(plan: Plan, ride: Ride, stop: Stop) -> Text {
  var line = "{clock.full_text(stop.minute)} {words.party(stop.fan)}"
  if stop.is_driver { return "{line}, driving" }
  if not stop.fan.address.is_empty() { line += ", {stop.fan.address}" }
  if other_leg(plan, ride, stop.fan) is some(note) { line += " ({note})" }
  line
}

// What a passenger does in the other direction, unless that's to ride in the same car.
pub fn other_leg(plan: Plan, ride: Ride, fan: Fan) -> Text? {
  other = if ride.leg == :out { Leg.home } else { Leg.out }
  car = plan.car_with(other, fan.id) else return "{ride.leg.name} only"
  if car.driver.id == ride.driver().id { none } else { "{other.name} with {car.driver.name}" }
}

fn fuel_lines(club: Club, car: Carpool) -> Text {
  bill = Bill.of(car, club.rounding)
  shares = bill.shares.map(share => {
    amount = club.currency.text(share.cents)
    if share.fan.id == car.driver.id {
      "{share.fan.name} covers {amount}"
    } else if share.cents == 0 and club.rounding != :exact {
      "{share.fan.name} has nothing to pay"
    } else {
      "{share.fan.name} pays {car.driver.name} {amount}"
    }
  })

  var heading = "Fuel: {club.currency.text(bill.cents)} for {words.km(car.meters())}"
  if club.rounding.step is some(step) {
    heading += ", shares rounded to {club.currency.text(step)}"
  }

  ([heading] + shares).join("\n")
}
