import ./fan { Car }
import ./fixture { Fixture }
import ./helpers { driver, test_fixture, walker, with_children }

const ann = driver(1, "Ann", 100)

fn owed(bill: Bill) -> List<Text> { bill.shares.map(share => "{share.fan.name} {share.cents}") }

test "a driver on their own pays for it all" {
  bill = Bill.of(Carpool.start(test_fixture, ann), each(Rounding.all))
  expect bill.cents == 1940 and owed(bill) == ["Ann 1940"]
}

test "each seat on each leg costs the same, and adults pay for their children" {
  bo = with_children(walker(2, "Bo", 400), ["Kit"])
  car = Carpool.start(test_fixture, ann)
    .with_fan(:out, bo)
    .with_fan(:home, bo)
    .with_fan(:home, walker(3, "Cy", 500))

  // Seven seats share 1,940 cents, which is 277 and a seventh each.
  expect owed(Bill.of(car, :exact)) == ["Ann 554", "Bo 1108", "Cy 278"]
}

test "the cost includes detours, and is rounded to the nearest cent" {
  di = Fan {
    ..driver(4, "Di", 500),
    travel: :out_only,
    car: Car { detour_km: 10, cents_per_100_km: 1234 },
  }

  car = Carpool.start(test_fixture, di).with_fan(:out, walker(5, "Ed", 400))
  expect car.meters() == 91_000
  expect Bill.of(car, :exact).cents == 1123  // It's 1,122.94 exactly.
}

// Ann drives 200 km in all, and takes these people whichever ways they go.
fn anns_car(cents_per_100_km: Int, passengers: [Fan]) -> Carpool {
  owner = Fan { ..ann, car: Car { seats: 9, cents_per_100_km } }
  var car = Carpool.start(Fixture { ..test_fixture, road_km: 73 }, owner)
  for fan in passengers {
    for leg in Leg.all.filter(it => fan.wants(it)) { car = car.with_fan(leg, fan) }
  }

  expect car.meters() == 200_000
  car
}

fn in_pounds(cents_per_100_km: Int, passengers: [Fan]) -> List<Text> {
  owed(Bill.of(anns_car(cents_per_100_km, passengers), :hundred_cents)).sorted()
}

fn both_ways(id: Int, name: Str) -> Fan { walker(id, name, id * 100) }

fn one_way(id: Int, name: Str) -> Fan { Fan { ..both_ways(id, name), travel: :out_only } }

test "a passenger pays the nearest step, a half goes up, and the driver covers what's left" {
  expect in_pounds(450, [both_ways(2, "Bo")]) == ["Ann 400", "Bo 500"]
  expect in_pounds(449, [both_ways(2, "Bo")]) == ["Ann 498", "Bo 400"]
  expect in_pounds(449, []) == ["Ann 898"]
  expect in_pounds(0, [both_ways(2, "Bo")]) == ["Ann 0", "Bo 0"]
}

test "an adult and their children are rounded as one share" {
  // Each head's part is 1.40, so rounding them one by one would come to 2.00.
  expect in_pounds(210, [with_children(both_ways(2, "Bo"), ["Kit"])]) == ["Ann 120", "Bo 300"]
}

test "the passengers may pay the whole cost, but never more" {
  four = [both_ways(2, "Bo"), both_ways(3, "Cy"), both_ways(4, "Di"), both_ways(5, "Ed")]
  expect in_pounds(200, four) == ["Ann 0", "Bo 100", "Cy 100", "Di 100", "Ed 100"]
  expect in_pounds(199, four) == ["Ann 398", "Bo 0", "Cy 0", "Di 0", "Ed 0"]
  expect in_pounds(125, four) == ["Ann 250", "Bo 0", "Cy 0", "Di 0", "Ed 0"]
}

// Bo takes `seats` one way, with his children. The others go both ways.
fn family_and(seats: Int, others: Int) -> List<Fan> {
  kids: List<Str> = List.filled(seats - 1, "Kit")
  names: List<Str> = ["Cy", "Di", "Ed", "Flo", "Gus"]
  [with_children(one_way(2, "Bo"), kids)]
    + List.filled_by(others, at => both_ways(3 + at, names[at]))
}

test "when the cost hasn't room for all to go up, those nearest to the step above go first" {
  // Of 3.30, Bo's part is 0.90, and the others' are 0.60. The cost has room for him or for them.
  expect in_pounds(165, family_and(3, 3)) == ["Ann 230", "Bo 100", "Cy 0", "Di 0", "Ed 0"]

  // Of 5.60, his is 1.60 and theirs are 0.80. Again, it has room for either.
  expect in_pounds(280, family_and(4, 4))
    == ["Ann 60", "Bo 100", "Cy 100", "Di 100", "Ed 100", "Flo 100"]
}

test "of two who are as near to the step above, the one with more seats goes first" {
  // Of 4.00, Bo's part is 1.50, and the others' are 0.50.
  three = [one_way(3, "Cy"), one_way(4, "Di"), one_way(5, "Ed")]
  expect in_pounds(200, family_and(3, 0) + three) == ["Ann 200", "Bo 200", "Cy 0", "Di 0", "Ed 0"]
}

test "a share goes up if there's room for it, though there was none for those who were nearer" {
  // Of 3.90, Bo's part is 1.50, and the others' are 0.60.
  expect in_pounds(195, family_and(5, 3)) == ["Ann 190", "Bo 200", "Cy 0", "Di 0", "Ed 0"]
}
