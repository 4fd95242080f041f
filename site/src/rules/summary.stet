// What the page shows of a plan.
import ./carpool { Carpool }
import ./club { CarNote, Club }
import ./fan { Fan, FanId }
import ./fuel { Bill }
import ./plan { Plan }
import ./words

pub data CarSummary { key id: FanId, pool: Carpool, note: CarNote, bill: Bill }

// People are counted with their children.
pub data Summary {
  cars: List<CarSummary>,
  waiting: List<Fan>,
  people_coming: Int,
  people_seated: Int,
  meters: Int,
  cents: Int,
}

pub fn Summary.of(club: Club, plan: Plan) -> Summary {
  // Anyone who's coming and has no seat is pointed out.
  claim every fan in club.fans {
    not fan.is_coming() or plan.is_seated(fan.id) or result.waiting.has(fan)
  }

  // Every car is shown once, with its own bill.
  claim is_permutation(result.cars.map(car => car.pool), plan.cars)
  claim every car in result.cars { car.bill == Bill.of(car.pool, club.rounding) }

  var cars = plan.cars.map(pool => {
    id = pool.driver.id
    CarSummary { id, pool, note: club.note(id), bill: Bill.of(pool, club.rounding) }
  })

  cars.sort_by(car => car.note.number)
  coming = club.fans.filter(fan => fan.is_coming())
  waiting = coming.filter(fan => not plan.is_seated(fan.id))
  people_coming = coming.sum(fan => fan.heads())
  Summary {
    cars,
    waiting,
    people_coming,
    people_seated: people_coming - waiting.sum(fan => fan.heads()),
    meters: cars.sum(car => car.pool.meters()),
    cents: cars.sum(car => car.bill.cents),
  }
}

// The names of those who are missing just this match. A child is named only if their adult comes.
pub fn not_coming(club: Club) -> List<Text> {
  claim every name: Text {
    result.has(name) == any fan in club.fans { is_not_coming(fan, name) }
  }

  var names = List<Text>()
  for at, fan in club.fans {
    invariant every name: Text {
      names.has(name) == any earlier in club.fans[..at] { is_not_coming(earlier, name) }
    }

    if fan.travel == :absent { names.push(fan.name) }
    if fan.is_coming() {
      names += fan.children.filter(child => not child.is_coming).map(child => child.name)
    }
  }

  names
}

spec fn is_not_coming(fan: Fan, name: Str) -> Bool {
  match fan.travel {
    :absent => fan.name == name
    :away => false
    else => any child in fan.children { child.name == name and not child.is_coming }
  }
}

pub fn away(club: Club) -> List<Text> {
  claim every name: Text {
    result.has(name) == any fan in club.fans { fan.travel == :away and fan.name == name }
  }

  club.fans.filter(fan => fan.travel == :away).map(fan => fan.name)
}

// What a replan did, in a sentence or two.
pub fn changes(before: Summary, after: Summary) -> Text {
  called_up = drivers_only_in(after, before)
  stood_down = drivers_only_in(before, after)
  changed = after.cars.count(car => before.cars.any(it => it.id == car.id and it.pool != car.pool))
  if before.cars.is_empty() { return "Planned {after.cars.size.with_noun("car", "cars")}." }

  var sentences = List<Text>()
  if not called_up.is_empty() { sentences.push("{words.list(called_up)} will now drive.") }
  if not stood_down.is_empty() { sentences.push("{words.list(stood_down)} needn't drive.") }
  if changed > 0 {
    sentences.push("Passengers changed in {changed.with_noun("car", "cars")}.")
  }

  if sentences.is_empty() {
    "No better plan was found, so nothing has changed."
  } else {
    sentences.join(" ")
  }
}

fn drivers_only_in(these: Summary, those: Summary) -> List<Text> {
  these.cars
    .filter(car => not those.cars.any(it => it.id == car.id))
    .map(car => car.pool.driver.name)
}
