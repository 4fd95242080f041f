import random
import ./helpers {
  driver, leaving_within, planned_club, random_fans, seating, walker, with_children,
}
import ./summary { Summary }

const ann = driver(1, "Ann", 100, seats: 3)
const bo = walker(2, "Bo", 300)
const cy = walker(3, "Cy", 400)
const di = leaving_within(walker(4, "Di", 500), 120, 180)

// Ed and Flo are at the ground already, and could each bring Di home.
const ed = Fan { ..leaving_within(driver(5, "Ed", 200, seats: 2), 120, 180), travel: :home_only }
const flo = Fan { ..ed, id: FanId(6), name: "Flo", drives: 1 }

fn cars(club: Club) -> List<Text> { seating(club.plan()).sorted() }

test "when a driver cancels, their passengers lose both legs until the replan" {
  var club = planned_club([ann, di, ed])
  expect cars(club) == [" / Ed Di", "Ann Di / Ann"]
  club.change_fan(ed.id, fan => fan.travel = :absent)
  expect cars(club) == ["Ann / Ann"] and not club.is_planned
  club.save_fan(flo)
  club.replan()
  expect cars(club) == [" / Flo Di", "Ann Di / Ann"] and club.is_planned
}

test "a pinned car keeps the place of someone who has lost their other ride" {
  var club = planned_club([ann, di, ed])
  club.set_pinned(ann.id, true)
  club.remove_fan(ed.id)
  club.replan()
  expect cars(club) == ["Ann / Ann"] and club.kept_for(club.plan(), ann.id, :out) == [di]
  club.save_fan(flo)
  club.replan()
  expect cars(club) == [" / Flo Di", "Ann Di / Ann"]
}

test "unpinning a car gives up the places that it was keeping" {
  var club = planned_club([ann, di, ed])
  club.set_pinned(ann.id, true)
  club.remove_fan(ed.id)
  club.set_pinned(ann.id, false)
  expect club.kept_for(club.plan(), ann.id, :out).is_empty()
}

test "a pinned car doesn't keep one seat for two people" {
  jo = Fan { ..di, id: FanId(7), name: "Jo" }
  var club = planned_club([ann, di, jo, Fan { ..ed, car: ann.car }])
  club.set_pinned(ann.id, true)
  club.remove_fan(ed.id)
  club.save_fan(bo)
  club.reseat(Booking { fan: bo.id, out: ann.id, home: ann.id })
  expect club.kept_for(club.plan(), ann.id, :out) == [di]

  // Jo is free to go with someone else.
  club.save_fan(leaving_within(driver(8, "Gus", 100), 120, 180))
  club.replan()
  expect cars(club) == ["Ann Bo Di / Ann Bo", "Gus Jo / Gus Jo Di"]
}

test "whoever brings one child too many loses their own seat, and nobody else's" {
  for parent in [bo, cy] {
    var club = planned_club([ann, bo, cy])
    club.add_child(parent.id, Child { name: "Kit" })
    expect club.plan().cars[0].everyone() == [ann, bo, cy].filter(fan => fan != parent)
  }
}

test "a move by hand is made only if it keeps the rules" {
  var club = planned_club([ann, bo, ed])
  expect club.reseat(Booking { fan: bo.id, out: ann.id, home: ed.id }) fails Misfit.leaving_times
  club.save_fan(leaving_within(bo, 0, 180))
  club.reseat(Booking { fan: bo.id, out: ann.id, home: ed.id })
  expect cars(club) == [" / Ed Bo", "Ann Bo / Ann"]
}

test "a car keeps its number, and a new one takes the lowest that's free" {
  var club = planned_club([ann, di, ed])
  club.remove_fan(ann.id)
  club.save_fan(driver(7, "Gus", 100))
  club.replan()
  expect (club.note(ed.id).number, club.note(FanId(7)).number) == (2, 1)
}

test "a file that lists someone twice isn't read" {
  fan = json.encode(bo)
  expect json.try_decode<Club>("\{\"fans\":[{fan}]}") is not none
  expect json.try_decode<Club>("\{\"fans\":[{fan},{fan}]}") is none
}

type Who = Int where 0 <= it < 7
type Edit = rewrite(Who) | remove(Who) | pin(Who, Bool) | reseat(Who, Who, Who) | replan

test "through any edits, a replan unseats nobody from a pinned car" (seed: u32, edits: [Edit; 10]) {
  set_time_limit(120s)
  var rng = random.new(seed)
  var club = planned_club(random_fans(edit rng, 7))
  for step in edits {
    match step {
      :rewrite(who) => club.save_fan(random_fans(edit rng, 7)[who])
      :remove(who) => club.remove_fan(FanId(who))
      :pin(who, is_pinned) => club.set_pinned(FanId(who), is_pinned)
      :reseat(who, out, home) => {
        club.reseat(Booking { fan: FanId(who), out: FanId(out), home: FanId(home) }) catch _ {}
      }
      :replan => expect_pins_to_hold(edit club)
    }
  }

  expect json.try_decode<Club>(json.encode(club)) == club
}

fn expect_pins_to_hold(edit club: Club) {
  before = copy club
  club.replan()
  for car in before.plan().cars.filter(it => before.note(it.driver.id).is_pinned) {
    now = club.plan().cars.filter(it => it.driver == car.driver)
    expect now.size == 1 and club.note(car.driver.id).is_pinned
    for leg in Leg.all {
      kept = before.kept_for(before.plan(), car.driver.id, leg)
      expect car.aboard(leg).all(fan => now[0].aboard(leg).has(fan))
      expect now[0].aboard(leg).all(fan => car.aboard(leg).has(fan) or kept.has(fan))
    }
  }
}

test "not coming, a wish to go one way and a canceled car last for just one match" {
  var club =
    planned_club([ann, Fan { ..bo, travel: :out_only }, Fan { ..cy, travel: :absent }, ed, flo])
  club.change_fan(flo.id, fan => fan.withdraw_car())
  club.unseat(flo.id)
  club.finish_match(MatchId(1))
  expect club.fans.map(fan => fan.travel) == [:both, :both, :both, :both, :both]
  expect club.fans[4].offered_car() is not none and cars(club).is_empty()

  // Ed drove too, but gave nobody a lift.
  expect club.fans.map(fan => fan.drives) == [1, 0, 0, 0, 1]
}

test "over a season, neighbors with like cars drive within one turn of each other" {
  var club = planned_club(List.filled_by(7, id => driver(id, "Fan {id}", 100 + 20 * id)))
  for next in 1..=10 {
    expect club.plan().cars.size == 2
    club.finish_match(MatchId(next))
    drives = club.fans.map(fan => fan.drives).sorted()
    expect drives[6] - drives[0] <= 1
    club.replan()
  }
}

test "a club of 120, with minibuses, is all seated" {
  set_time_limit(120s)
  var rng = random.new(7)
  fans = List.filled_by(120, id => {
    (x, y) = (rng.below(1001), rng.below(701))
    if id % 6 == 0 {
      driver(id, "Fan {id}", x, y: y, seats: 9, detour_km: 60)
    } else {
      walker(id, "Fan {id}", x, y: y)
    }
  })

  plan = planned_club(fans).plan()
  expect fans.all(fan => plan.is_seated(fan.id)) and plan.cars.size <= 15
}

test "someone in a pinned car keeps their other ride, even if two people could use it" {
  var club = planned_club([ann, di, ed])
  club.change_fan(ed.id, fan => fan.car = ann.car)
  club.set_pinned(ann.id, true)
  club.save_fan(Fan { ..with_children(di, ["Kit"]), id: FanId(7), name: "Gus", travel: :home_only })
  club.replan()
  expect cars(club) == [" / Ed Di", "Ann Di / Ann"]
  club.set_pinned(ann.id, false)
  club.replan()
  expect cars(club) == [" / Ed Gus", "Ann / Ann"]
}

test "a move by hand puts a passenger where they were sent, and moves nobody else" (seed: u32) {
  set_time_limit(120s)
  var rng = random.new(seed)
  club = planned_club(random_fans(edit rng, 7))
  before = club.plan()
  drivers = before.cars.map(car => car.driver.id)
  for fan in club.fans.filter(it => not drivers.has(it.id)) {
    for (out, home) in drivers.flat_map(out => drivers.map(home => (out, home))) {
      var moved = copy club
      moved.reseat(Booking { fan: fan.id, out, home }) catch _ { continue }
      after = moved.plan()
      expect after.booking_of(fan.id).out == if fan.wants(:out) { some(out) } else { none }
      expect after.booking_of(fan.id).home == if fan.wants(:home) { some(home) } else { none }
      expect club.fans.all(it => it == fan or after.booking_of(it.id) == before.booking_of(it.id))
    }
  }
}

test "pins hold in a file whose bookings and notes were edited by hand" (seed: u32) {
  set_time_limit(120s)
  var rng = random.new(seed)
  var club = planned_club(random_fans(edit rng, 7))
  for edit note in club.notes { note.is_pinned = rng.chance(0.6) }
  for _ in 0..4 {
    (fan, out, home) = (FanId(rng.below(8)), FanId(rng.below(8)), FanId(rng.below(8)))
    club.bookings.insert(rng.below(club.bookings.size + 1), Booking { fan, out, home })
  }

  club.notes.push(CarNote { driver: FanId(rng.below(8)), number: 1, is_pinned: true })
  expect_pins_to_hold(edit club)
}

test "a stray booking in a file doesn't take someone out of their pinned car" {
  gus = driver(7, "Gus", 100)
  var club = planned_club([ann, bo])
  club.set_pinned(ann.id, true)
  club.save_fan(gus)
  club.bookings.insert(0, Booking { fan: bo.id, out: gus.id, home: gus.id })
  club.replan()
  expect cars(club) == ["Ann Bo / Ann Bo", "Gus / Gus"]
}

test "within a match, being away is just like not coming" (seed: u32, who: Who) {
  set_time_limit(120s)
  var rng = random.new(seed)
  var absent = planned_club(random_fans(edit rng, 7))
  var away = copy absent
  absent.change_fan(FanId(who), fan => fan.travel = :absent)
  away.change_fan(FanId(who), fan => fan.travel = :away)
  expect away.plan() == absent.plan()
  absent.replan()
  away.replan()
  expect away.plan() == absent.plan()
  expect Summary.of(away, away.plan()).waiting == Summary.of(absent, absent.plan()).waiting
}

test "being away lasts through matches and seasons, and leaves their children as they're marked" {
  var parent = Fan { ..with_children(bo, ["Kit", "Lou"]), travel: :away }
  parent.children[1].is_coming = false
  var club = planned_club([ann, parent])
  for next in 1..=2 {
    club.finish_match(MatchId(next))
    club.start_season()
    club.replan()
    expect club.fan(bo.id) == parent and cars(club) == ["Ann / Ann"]
  }
}
