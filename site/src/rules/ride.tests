import ./clock
import ./fan { Car, Child }
import ./helpers { driver, leaving_within, test_fixture, walker, with_children }

const ann = driver(1, "Ann", 100)
const bo = walker(2, "Bo", 400)

fn timetable(ride: Ride) -> List<Text> {
  ride.stops().map(stop => "{clock.text(stop.minute)} {stop.fan.name}")
}

test "the way out is timed back from the arrival" {
  ride = Ride.of(test_fixture, :out, [ann, walker(3, "Cy", 700), bo])
  expect timetable(ride) == ["12:09 Ann", "12:26 Bo", "12:43 Cy"]
  expect (clock.text(ride.at_ground), ride.meters, ride.detour_meters) == ("14:00", 97_000, 0)
}

test "the way home starts as soon as everyone is willing, and ends with the driver" {
  ride = Ride.of(test_fixture, :home, [ann, leaving_within(bo, 60, 90)])
  expect clock.text(ride.at_ground) == "18:00"
  expect timetable(ride) == ["19:32 Bo", "19:49 Ann"]
}

test "someone who stays on can share the way out with someone who hurries, but not the way home" {
  fans = [ann, leaving_within(bo, 61, 90)]
  expect Ride.of(test_fixture, :out, fans).heads() == 2
  expect Ride.of(test_fixture, :home, fans) fails Misfit.leaving_times
}

test "a child who's coming takes a seat" {
  var parent = with_children(bo, ["Kit", "Lou", "Max"])
  expect Ride.of(test_fixture, :out, [ann, parent]) fails Misfit.too_few_seats
  parent.children[1].is_coming = false
  expect Ride.of(test_fixture, :out, [ann, parent]).heads() == 4
}

test "a detour may be as long as the driver accepts, and no longer" {
  // Going 5.1 km the wrong way and back again adds 10.2 km, and 4.98 km adds 9.96.
  di = driver(4, "Di", 500)
  expect Ride.of(test_fixture, :out, [di, walker(5, "Ed", 330)]) fails Misfit.too_far
  expect Ride.of(test_fixture, :out, [di, walker(5, "Ed", 334)]).detour_meters == 9960
  expect Ride.of(test_fixture, :out, [driver(4, "Di", 100, detour_km: 0), bo]).detour_meters == 0
}

test "a driver can't set off before they're ready" {
  late = Fan { ..ann, ready_at: 12 * 60 + 13 }
  expect timetable(Ride.of(test_fixture, :out, [late])) == ["12:13 Ann"]
  expect Ride.of(test_fixture, :out, [late, bo]) fails Misfit.not_ready
}

test "only a car that's offered is used" {
  expect Ride.of(test_fixture, :out, [bo]) fails Misfit.no_car
  expect Ride.of(test_fixture, :out, [
    Fan { ..ann, car: Car { is_offered: false } },
  ]) fails Misfit.no_car
}

test "nobody is in a car twice" {
  expect Ride.of(test_fixture, :out, [ann, bo]).with_fan(bo) fails Misfit.already_seated
}
