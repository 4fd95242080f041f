import random
import ./helpers { driver, orders, random_fans, test_fixture, walker }

fn names(route: List<Fan>?) -> Text { (route else []).map(fan => fan.name).join(" ") }

test "a route's length and times add up hop by hop" {
  route = [driver(1, "Ann", 100, y: 700), walker(2, "Bo", 400), walker(3, "Cy", 610)]
  expect town_meters(test_fixture, route) == 15_000 + 6300 + 11_700
  expect minutes_from_ground(test_fixture, route) == [60 + 22 + 13 + 27, 60 + 22 + 13, 60 + 22]
}

test "the stops come in order along the way" {
  fans = [driver(1, "Ann", 100), walker(2, "Bo", 800), walker(3, "Cy", 300), walker(4, "Di", 500)]
  expect names(shortest(test_fixture, :out, fans)) == "Ann Cy Di Bo"
}

test "someone who's ready late is collected last, but only on the way out" {
  late = Fan { ..walker(2, "Bo", 400), ready_at: 12 * 60 + 28 }
  fans = [driver(1, "Ann", 100), late, walker(3, "Cy", 500)]
  expect names(shortest(test_fixture, :out, fans)) == "Ann Cy Bo"
  expect names(shortest(test_fixture, :home, fans)) == "Ann Bo Cy"
  expect shortest(test_fixture, :out, [fans[0], Fan { ..late, ready_at: 12 * 60 + 29 }]) is none
}

test "no other order of the stops is shorter than the one that's found" (seed: u32, leg: Leg) {
  var rng = random.new(seed)
  size = rng.between(1, 6)
  fans = random_fans(edit rng, size)
  allowed = orders(fans[1..]).map(rest => [fans[0]] + rest).filter(route => {
    minutes = minutes_from_ground(test_fixture, route)
    leg == :home or every at, fan in route { (fan.ready_at else 0) <= 14 * 60 - minutes[at] }
  })

  found = shortest(test_fixture, leg, fans)
  expect found.map(route => town_meters(test_fixture, route))
    == allowed.map(route => town_meters(test_fixture, route)).min()
  if found is some(route) { expect allowed.has(route) }
  expect shortest(test_fixture, leg, [fans[0]] + fans[1..].reversed()) == found
}
