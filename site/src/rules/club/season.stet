// The step from one match to the next, and from one season to the next.
part of club

// What was told and copied is filed by a match's id, so `next` has to be one that no match has had.
// It can't be worked out from the club, which Undo or a file may have wound back.
pub fn Club.finish_match(edit self, next: MatchId) {
  require next != @match_id

  // Those who drove another adult get one more drive, up to the limit, and nobody else does.
  claim @fans.size == (old @fans).size and every at, fan in old @fans {
    gave_a_lift = any car in (old self).plan().cars { car.driver == fan and car.gives_a_lift() }
    @fans[at].drives == if gave_a_lift and fan.drives < 999 { fan.drives + 1 } else { fan.drives }
  }

  // Everyone is coming to the next match both ways, with all their children, unless they're away.
  claim (old self).plan().cars.is_empty() or every at, fan in old @fans {
    if fan.travel == :away {
      @fans[at].travel == :away and @fans[at].children == fan.children
    } else {
      @fans[at].travel == :both and @fans[at].children == all_coming(fan.children)
    }
  }

  cars = @plan().cars
  if cars.is_empty() { return }
  drivers = cars.filter(car => car.gives_a_lift()).map(car => car.driver)
  @past.push(PastMatch { title: @fixture.title(), drivers: drivers.map(fan => fan.name).sorted() })
  for edit fan in @fans {
    if drivers.has(fan) { fan.drives = min(fan.drives + 1, max_drives) }
    fan.reset_for_next_match()
  }

  @match_id = next
  @fixture.opponent = ""
  @bookings.clear()
  @unsettle()
}

pub fn Club.start_season(edit self) {
  @past.clear()
  for edit fan in @fans { fan.drives = 0 }
  @unsettle()
}
