// Runs the planner and Cover's search. Neither is proved, so each answer is checked, and a page
// undoes a change that panics.
part of club

pub fn Club.replan(edit self) {
  claim @fans == old @fans and @fixture == old @fixture
  claim every car in (old self).plan().cars {
    if (old self).is_pinned(car.driver.id) {
      @is_pinned(car.driver.id) and pins.is_honored(car, @plan().cars, old @bookings)
    }
  }

  before = copy self

  // A file that was edited by hand may have bookings that the plan doesn't bear out.
  @tidy()
  @adopt(planner.propose(@fixture, @fans, @bookings, @pinned_drivers()))
  @check_pins(before)
}

// Seats more people with the fewest to tell, if it can.
pub fn Club.cover(edit self, told: Told, changes_pinned_cars: Bool) {
  claim @fans == old @fans and @fixture == old @fixture
  claim cover_check.takes_nothing_away((old self).plan(), @plan())
  claim every car in (old self).plan().cars {
    @is_pinned(car.driver.id) == (old self).is_pinned(car.driver.id)
      and (changes_pinned_cars
        or not @is_pinned(car.driver.id)
        or pins.is_honored(car, @plan().cars, old @bookings))
  }

  before = copy self
  @tidy()
  bound = if changes_pinned_cars { @without_pins() } else { copy self }
  @adopt(cover_search.propose(@fixture, @fans, bound.bookings, bound.pinned_drivers(), told))
  if not changes_pinned_cars { @check_pins(before) }
  @check_cover(before)
}

fn Club.pinned_drivers(self) -> List<FanId> {
  @notes.map(note => note.driver).filter(driver => @is_pinned(driver))
}

fn Club.adopt(edit self, proposed: [Booking]) {
  claim @fans == old @fans and @fixture == old @fixture

  @bookings = proposed + @bookings.filter(old_one => not proposed.any(it => it.fan == old_one.fan))
  @tidy()
  @is_planned = true
}

fn Club.check_pins(self, before: Club) {
  claim every car in before.plan().cars {
    if before.is_pinned(car.driver.id) {
      @is_pinned(car.driver.id) and pins.is_honored(car, @plan().cars, before.bookings)
    }
  }

  plan = @plan()
  for car in before.plan().cars {
    if not before.is_pinned(car.driver.id) { continue }
    if not @is_pinned(car.driver.id) or not pins.check(car, plan.cars, before.bookings) {
      panic("the planner changed a pinned car")
    }
  }
}

fn Club.check_cover(self, before: Club) {
  claim cover_check.takes_nothing_away(before.plan(), @plan())
  claim every car in before.plan().cars {
    @is_pinned(car.driver.id) == before.is_pinned(car.driver.id)
  }

  earlier = before.plan()
  if not cover_check.check(earlier, @plan()) {
    panic("a cover took a seat away, or stood down a driver")
  }

  if earlier.cars.any(car => @is_pinned(car.driver.id) != before.is_pinned(car.driver.id)) {
    panic("a cover changed a pin")
  }
}
