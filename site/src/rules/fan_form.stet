// A supporter as they're typed in, when any part may still be missing or wrong.
import time
import unicode
import ./clock
import ./club { Club }
import ./fan { Car, Child, DetourKm, Drives, Fan, FanId, Leaving, Seats, Travel }
import ./fixture { Fixture, Minutes }
import ./sketch { Spot }

pub type Price = Decimal(2) where 0 <= it <= 1000, "Enter an amount from 0 to 1,000."

pub table Mood | label: Str   | leaving: Leaving {
  hurry        | "Must hurry" | Leaving { earliest: 0, latest: 15 }
  drink        | "One drink"  | Leaving { earliest: 45, latest: 90 }
  stay         | "Staying on" | Leaving { earliest: 120, latest: 180 }
  easy         | "Any time"   | Leaving { earliest: 0, latest: 180 }
}

// `adult` is the id of whoever the child is to travel with.
pub data ChildRow { key row: Int, name: Text = "", is_coming: Bool = true, adult: Int }

// `opened` is the club's record of them when the form was opened, and is none for someone new.
// `full_time` is the one that the leaving times were filled in from.
pub data FanForm {
  opened: Fan?,
  full_time: Int,
  id: FanId,
  home: Spot,
  name: Text,
  address: Text,
  travel: Travel,
  ready_at: time.TimeOfDay?,
  earliest: time.TimeOfDay?,
  latest: time.TimeOfDay?,
  children: List<ChildRow>,
  has_car: Bool,
  is_offered: Bool,
  seats: Seats?,
  detour_km: DetourKm?,
  fuel: Price?,
  drives: Drives?,
}

pub data Mistake { text: Text }

pub fn FanForm.of(club: Club, fan: Fan) -> FanForm {
  claim result.id == fan.id and result.opened == club.fan(fan.id)
  claim result.children.size == fan.children.size and every at, row in result.children {
    row.adult == Int(fan.id)
      and Child { name: row.name, is_coming: row.is_coming } == fan.children[at]
  }

  fixture = club.fixture
  car = fan.car else Car {}
  FanForm {
    opened: club.fan(fan.id),
    full_time: fixture.full_time(),
    id: fan.id,
    home: fan.home,
    name: fan.name,
    address: fan.address,
    travel: fan.travel,
    ready_at: fan.ready_at.map(minute => clock.to_field(minute)),
    earliest: clock.to_field(fixture.full_time() + fan.leaving.earliest),
    latest: clock.to_field(fixture.full_time() + fan.leaving.latest),
    children: List.filled_by(fan.children.size, row => {
      child = fan.children[row]
      ChildRow { row, name: child.name, is_coming: child.is_coming, adult: Int(fan.id) }
    }),
    has_car: fan.car is not none,
    is_offered: car.is_offered,
    seats: car.seats,
    detour_km: car.detour_km,
    fuel: Price.units(car.cents_per_100_km),
    drives: fan.drives,
  }
}

pub fn FanForm.set_leaving(edit self, fixture: Fixture, leaving: Leaving) {
  @earliest = clock.to_field(fixture.full_time() + leaving.earliest)
  @latest = clock.to_field(fixture.full_time() + leaving.latest)
}

pub fn FanForm.add_child(edit self) {
  row = (@children.last()?.row else 0) + 1
  @children.push(ChildRow { row, adult: Int(@id) })
}

// The club with this supporter saved, and with any child handed to their new adult.
pub fn FanForm.saved_in(self, take club: Club) -> Club fails Mistake {
  // Each row's child is with the adult that it names, and the other adults keep their own.
  claim if succeeds {
    every id: FanId {
      result.children_of(id)
        == (if id == @id { [] } else { (old club).children_of(id) }) + children_for(@children, id)
    }
  }

  // No child is lost or doubled: the rows take the place of the children that the form opened with.
  claim if succeeds {
    result.child_count()
      == (old club).child_count() - (@opened?.children.size else 0) + @children.size
  }

  @check_is_current(club)
  if club.fixture.full_time() != @full_time {
    fail Mistake { text: "Full time has moved since you opened this. Cancel, and look again." }
  }

  club.save_fan(@to_fan(club))
  spec saved = club
  for at, row in @children {
    invariant every id: FanId {
      club.children_of(id)
        == saved.children_of(id) + if id == @id { [] } else { children_for(@children[..at], id) }
    }

    invariant club.child_count()
      == saved.child_count() + @children[..at].count(it => it.adult != Int(@id))

    if row.adult == Int(@id) { continue }
    if club.fan(FanId(row.adult)) is none {
      fail Mistake { text: "Choose an adult for {row.name}." }
    }

    club.add_child(FanId(row.adult), to_child(row))
  }

  club
}

spec fn children_for(rows: [ChildRow], adult: FanId) -> [Child] {
  rows
    .filter(row => row.adult == Int(adult))
    .map(row => Child { name: unicode.trim(row.name), is_coming: row.is_coming })
}

// The club without this supporter, and without the children whom the form was opened with.
pub fn FanForm.removed_from(self, take club: Club) -> Club fails Mistake {
  claim if succeeds { result.fans == (old club).fans.filter(fan => fan != @opened) }

  @check_is_current(club)
  club.remove_fan(@id)
  club
}

// Another tab may have handed a child to or from this adult. Writing over that would lose the
// child, or leave them with two adults.
fn FanForm.check_is_current(self, club: Club) fails Mistake {
  if club.fan(@id) != @opened {
    fail Mistake {
      text: "Their details have changed since you opened this. Cancel, and look again.",
    }
  }
}

fn FanForm.to_fan(self, club: Club) -> Fan fails Mistake {
  claim if succeeds {
    result.id == @id and result.children == children_for(@children, @id)
  }

  name = unicode.trim(@name)
  if name.is_empty() { fail Mistake { text: "Give them a name." } }
  if club.fans.any(fan => fan.id != @id and unicode.name_key(fan.name) == unicode.name_key(name)) {
    fail Mistake {
      text: "Someone else is called {name}. Add an initial, so that messages are clear.",
    }
  }

  Fan {
    id: @id,
    name,
    home: @home,
    address: unicode.trim(@address),
    travel: @travel,
    ready_at: @ready_at.map(at => clock.from_field(at)),
    leaving: @leaving(club.fixture),
    children: @children.filter(row => row.adult == Int(@id)).map(row => to_child(row)),
    car: if @has_car { some(@to_car()) } else { none },
    drives: @drives else 0,
  }
}

fn to_child(row: ChildRow) -> Child fails Mistake {
  name = unicode.trim(row.name)
  if name.is_empty() {
    fail Mistake { text: "Give each child a name, or remove their row." }
  }

  Child { name, is_coming: row.is_coming }
}

pub fn FanForm.leaving(self, fixture: Fixture) -> Leaving fails Mistake {
  (earliest, latest) = (after_full_time(fixture, @earliest), after_full_time(fixture, @latest))
  if earliest > latest {
    fail Mistake { text: "The earliest time to leave is after the latest." }
  }

  Leaving { earliest, latest }
}

// A time that's earlier in the day than full time is taken to be after midnight.
fn after_full_time(fixture: Fixture, typed: time.TimeOfDay?) -> Minutes fails Mistake {
  at = typed else fail Mistake { text: "Fill in both times for leaving the ground." }
  Minutes.of((clock.from_field(at) - fixture.full_time()).floor_mod(clock.minutes_a_day))
    else fail Mistake {
      text: "Cars leave in the 12 hours from full time, which is {clock.text(fixture.full_time())}.",
    }
}

fn FanForm.to_car(self) -> Car fails Mistake {
  seats = @seats else fail Mistake { text: "Say how many seats the car has." }
  detour_km = @detour_km else fail Mistake { text: "Say how long a detour they'll accept." }
  fuel = @fuel else fail Mistake { text: "Say what the fuel costs, even if that's 0." }
  heads = 1 + @children.count(row => row.is_coming and row.adult == Int(@id))
  if @is_offered and heads > seats {
    fail Mistake { text: "They need {heads} seats themselves, and the car has {seats}." }
  }

  Car { seats, detour_km, cents_per_100_km: fuel.units, is_offered: @is_offered }
}
