import random
import ./helpers { random_fans, test_fixture }

test "a form that's saved untouched gives back the same supporter" (
  seed: u32,
  kickoff: clock.TimeOfDay,
) {
  var rng = random.new(seed)
  var fan = Fan { ..random_fans(edit rng, 1)[0], address: "3 Mill Lane" }

  // The form refuses a car that's too small for its own driver's children.
  if edit fan.car is some(car) { car.seats += 2 }
  var club = Club()
  club.set_fixture(Fixture { ..test_fixture, kickoff })
  expect FanForm.of(club, fan).saved_in(club).fans == [fan]
}
