// What a cover may do to the plan that it starts from.
import ./fan { Leg }
import ./plan { Plan }

// Everyone who was driving still is, and everyone who had a seat still has one.
pub spec fn takes_nothing_away(before: Plan, after: Plan) -> Bool {
  every car in before.cars {
    (any now in after.cars { now.driver.id == car.driver.id }) and every leg: Leg {
      every fan in car.aboard(leg) { after.is_seated(fan.id) }
    }
  }
}

pub fn check(before: Plan, after: Plan) -> Bool {
  claim result == takes_nothing_away(before, after)

  before.cars.all(car => {
    after.cars.any(now => now.driver.id == car.driver.id)
      and car.aboard(:out).all(fan => after.is_seated(fan.id))
      and car.aboard(:home).all(fan => after.is_seated(fan.id))
  })
}
