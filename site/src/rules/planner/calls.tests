import random
import ../fan { Car, Leaving }
import ../helpers { planned_club, random_fans }
import ../told_model { expected_calls }

test "Cover's search counts just those who'd be listed, even in full nine-seaters" {
  set_time_limit(120s)
  var rng = random.new(each(0..4))
  var fans = random_fans(edit rng, 24)
  for edit fan in fans {
    fan.leaving = Leaving { earliest: rng.below(3) * 10, latest: 60 }
    (fan.children, fan.ready_at) = ([], none)
    if fan.car is not none { fan.car = Car { seats: 9, detour_km: 60 } }
  }

  var club = planned_club(fans)
  before = club.plan()
  expect before.cars.any(car => car.aboard(:out).size > most_stops_to_reorder)
  club.remove_fan(before.cars[0].driver.id)
  told = Told.all_of(before, fans)
  club.cover(told, false)
  plan = club.plan()
  puzzle = Puzzle(club.fixture, club.fans, club.fans.map(fan => plan.booking_of(fan.id)), [])
  var finder = CallFinder(puzzle, told), draft = Draft.of(puzzle, plan)
  is_listed = finder.listed(puzzle, edit draft, each(false, true))
  expected = expected_calls(before, plan, club.fans)
  expect not expected.is_empty()
  expect is_listed == puzzle.parties.map(party => expected.has(party.fan.name))
}
