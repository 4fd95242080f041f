import ./helpers { driver, test_fixture, walker }

test "a pinned car may gain someone whose place it was keeping, and may not change otherwise" {
  (ann, bo) = (driver(1, "Ann", 100), walker(2, "Bo", 300))
  alone = Carpool.start(test_fixture, ann)
  shared = alone.with_fan(:out, bo)
  expect check(shared, [shared], [])
    and check(alone, [shared], [Booking { fan: bo.id, out: ann.id }])
  expect not check(alone, [shared], [Booking { fan: bo.id, home: ann.id }])
  expect not check(shared, [alone], []) and not check(alone, [], [])
}
