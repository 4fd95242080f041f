import ./fan { Car }
import ./helpers { driver, test_fixture, walker, with_children }

const ann = driver(1, "Ann", 100)

fn owed(bill: Bill) -> List<Text> { bill.shares.map(share => "{share.fan.name} {share.cents}") }

test "a driver on their own pays for it all" {
  bill = Bill.of(Carpool.start(test_fixture, ann))
  expect bill.cents == 1940 and owed(bill) == ["Ann 1940"]
}

test "each seat on each leg costs the same, and adults pay for their children" {
  bo = with_children(walker(2, "Bo", 400), ["Kit"])
  car = Carpool.start(test_fixture, ann)
    .with_fan(:out, bo)
    .with_fan(:home, bo)
    .with_fan(:home, walker(3, "Cy", 500))

  // Seven seats share 1,940 cents, which is 277 and a seventh each.
  expect owed(Bill.of(car)) == ["Ann 554", "Bo 1108", "Cy 278"]
}

test "the cost includes detours, and is rounded to the nearest cent" {
  di = Fan {
    ..driver(4, "Di", 500),
    travel: :out_only,
    car: Car { detour_km: 10, cents_per_100_km: 1234 },
  }

  car = Carpool.start(test_fixture, di).with_fan(:out, walker(5, "Ed", 400))
  expect car.meters() == 91_000
  expect Bill.of(car).cents == 1123  // It's 1,122.94 exactly.
}
