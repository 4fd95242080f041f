import random
import ./club { Club }
import ./fan { Child }
import ./fixture { Fixture }
import ./helpers {
  delay_a_little, driver, leaving_within, planned_club, random_fans, walker, with_children,
}
import ./told_model { expected_calls }

const ann = driver(1, "Ann", 100, seats: 6)
const bo = with_children(walker(2, "Bo", 400), ["Kit", "Lou"])
const cy = walker(3, "Cy", 600)
const one_car = planned_club([ann, bo, cy])

fn calls_between(before: Club, after: Club) -> List<Call> {
  calls_for(Told.all_of(before.plan(), before.fans), after.plan(), after.fans)
}

fn calls(before: Club, after: Club) -> List<Text> {
  calls_between(before, after).map(call => call.fan.name)
}

fn calls_after_saving(fans: [Fan]) -> List<Text> {
  var changed = copy one_car
  for fan in fans { changed.save_fan(fan) }
  calls(one_car, changed)
}

fn calls_when_later_by(minutes: Int) -> List<Text> {
  var changed = copy one_car
  changed.set_fixture(Fixture { ..one_car.fixture, minutes_early: 60 - minutes })
  calls(one_car, changed)
}

test "a time differs if it's earlier at all, or more than ten minutes later" {
  expect calls_when_later_by(each(0, 1, 10)).is_empty()
  expect calls_when_later_by(each(-1, 11)) == ["Ann", "Bo", "Cy"]
  expect calls_after_saving([leaving_within(ann, 10, 60)]).is_empty()
  expect calls_after_saving([leaving_within(each(ann, cy), 11, 60)]) == ["Ann", "Bo", "Cy"]
}

test "a driver is listed if a passenger has to stay on at all, though the others will only wait" {
  expect calls_after_saving([leaving_within(cy, each(1, 10), 60)]) == ["Ann"]
}

test "a child who drops out, or is swapped for another, is news to their adult and their driver" {
  expect calls_after_saving([with_children(bo, ["Kit"])]) == ["Ann", "Bo"]
  expect calls_after_saving([with_children(bo, ["Kit", "Max"])]) == ["Ann", "Bo"]
  expect calls_after_saving([with_children(bo, ["Kit", "Lou", "Kit"])]) == ["Ann", "Bo"]
  expect calls_after_saving([with_children(bo, ["Lou", "Kit"])]).is_empty()
}

test "a driver hears that a child is to be collected at another door" {
  expect calls_after_saving([with_children(bo, ["Kit"]), with_children(cy, ["Lou"])])
    == ["Ann", "Bo", "Cy"]
}

test "an adult's new name is news to nobody" {
  expect calls_after_saving([Fan { ..ann, name: "Anne" }, Fan { ..cy, name: "Si" }]).is_empty()
}

test "a passenger's new address is news to their driver alone, and a driver's to nobody" {
  expect calls_after_saving([Fan { ..bo, address: "The Green" }]) == ["Ann"]
  expect calls_after_saving([Fan { ..ann, address: "The Green" }]).is_empty()
}

test "a driver hears of a new address even if they now take that passenger the other way" {
  before = planned_club([ann, Fan { ..cy, travel: :out_only, address: "The Green" }])
  after = planned_club([ann, Fan { ..cy, travel: :home_only, address: "The Cross" }])
  expect calls_between(before, after)[0].new_addresses()
    == [NewAddress { id: cy.id, name: "Cy", was: "The Green", now: "The Cross" }]
}

test "someone who isn't coming isn't listed, but their driver is" {
  expect calls_after_saving([Fan { ..cy, travel: each(:absent, :away) }]) == ["Ann"]
}

test "a newcomer counts as told of no seat, whoever is with them" {
  var changed = copy one_car
  changed.save_fan(with_children(driver(4, "Di", 900), ["Max"]))
  changed.set_pinned(ann.id, true)
  expect calls(one_car, changed).is_empty()
  changed.replan()
  expect calls(one_car, changed) == ["Di"]
}

fn edit_at_random(edit changed: Club, edit rng: random.Rng) {
  id = FanId(rng.below(12))
  match rng.below(11) {
    0 => changed.replan()
    1 => changed.remove_fan(id)
    2 => changed.change_fan(id, fan => fan.withdraw_car())
    3 => changed.change_fan(id, fan => fan.children.push(Child { name: "Kit" }))
    4 => changed.change_fan(id, fan => fan.children.clear())
    5 => changed.set_fixture(Fixture { ..changed.fixture, minutes_early: rng.between(47, 62) })
    6 => changed.set_fixture(Fixture { ..changed.fixture, match_minutes: rng.between(118, 133) })
    7 => changed.change_fan(
      id,
      fan => fan.address = if fan.address == "" { "The Green" } else { "" },
    )
    8 | 9 => changed.change_fan(
      id,
      fan => fan.home = fan.home.shifted(rng.between(-200, 200), rng.between(-50, 50)),
    )
    else => changed.save_fan(Fan { ..random_fans(edit rng, 1)[0], id, name: "Fan {Int(id)}" })
  }
}

test "whatever is changed, just those whose arrangements differ are listed" (seed: u32) {
  set_time_limit(120s)
  var rng = random.new(seed)
  before = planned_club(random_fans(edit rng, 10))
  var changed = copy before
  for _ in 0..6 {
    edit_at_random(edit changed, edit rng)
    expect calls(before, changed) == expected_calls(before.plan(), changed.plan(), changed.fans)
  }
}

test "just the right people are listed when delays are small, and some can only just make them" (
  seed: u32,
) {
  set_time_limit(120s)
  var rng = random.new(seed)
  before = planned_club(random_fans(edit rng, 10))
  var changed = copy before
  for _ in 0..3 {
    delay_a_little(edit changed, edit rng)
    expect calls(before, changed) == expected_calls(before.plan(), changed.plan(), changed.fans)
  }
}
