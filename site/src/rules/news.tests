import ./helpers { driver, leaving_within, planned_club, walker, with_children }

const ann = with_children(driver(1, "Ann", 100, seats: 5), ["Lou"])
const bo = Fan { ..leaving_within(driver(2, "Bo", 200), 120, 180), travel: :home_only }
const cy = Fan { ..with_children(walker(3, "Cy", 400), ["Kit"]), address: "3 Mill Lane" }
const di = leaving_within(walker(4, "Di", 600), 150, 180)

test "a passenger's note has each trip's driver and time" {
  expect note(planned_club([ann, bo, cy, di]).plan(), di) == """
    Di
    Away at Rovers, kick-off 15:00

    Out: with Ann, at your door at 12:38.

    Home: with Bo, leaving the ground at 19:30.
    """
}

test "a driver's note also says whom to take, where and when" {
  expect note(planned_club([ann, bo, cy, di]).plan(), ann) == """
    Ann with Lou
    Away at Rovers, kick-off 15:00

    Out: you're driving, and set off at 12:09.
    12:26 Collect Cy with Kit, 3 Mill Lane
    12:38 Collect Di

    Home: you're driving, and leave the ground at 17:00.
    18:32 Drop off Cy with Kit, 3 Mill Lane
    """
}

test "a note leaves out a trip that its adult isn't making, and says when a time is on the next day" {
  late = leaving_within(bo, 450, 480)
  expect note(planned_club([late]).plan(), late) == """
    Bo
    Away at Rovers, kick-off 15:00

    Home: you're driving, and leave the ground at 00:30 next day.
    You have no passengers.
    """
}
