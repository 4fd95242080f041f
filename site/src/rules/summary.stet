// What the page shows of a plan.
import ./carpool { Carpool }
import ./club { CarNote, Club }
import ./fan { Fan, FanId }
import ./fuel { Bill }
import ./plan { Plan }

pub data CarSummary { key id: FanId, pool: Carpool, note: CarNote, bill: Bill }

// People are counted with their children.
pub data Summary {
  cars: List<CarSummary>,
  waiting: List<Fan>,
  people_coming: Int,
  people_seated: Int,
  meters: Int,
  cents: Int,
}

pub fn Summary.of(club: Club, plan: Plan) -> Summary {
  // Anyone who's coming and has no seat is pointed out.
  claim every fan in club.fans {
    fan.travel == :absent or plan.is_seated(fan.id) or result.waiting.has(fan)
  }

  var cars = plan.cars.map(pool => {
    id = pool.driver.id
    CarSummary { id, pool, note: club.note(id), bill: Bill.of(pool) }
  })

  cars.sort_by(car => car.note.number)
  coming = club.fans.filter(fan => fan.travel != :absent)
  waiting = coming.filter(fan => not plan.is_seated(fan.id))
  people_coming = coming.sum(fan => fan.heads())
  Summary {
    cars,
    waiting,
    people_coming,
    people_seated: people_coming - waiting.sum(fan => fan.heads()),
    meters: cars.sum(car => car.pool.meters()),
    cents: cars.sum(car => car.bill.cents),
  }
}
