// A supporter, and what they've asked for.
import json { Json }
import ./clock { TimeOfDay }
import ./fixture { Minutes }
import ./sketch { Spot }

pub type FanId = distinct Int

pub table Leg | label: Str {
  out         | "Out"
  home        | "Home"
}

pub table Travel | label: Str {
  both           | "Both ways"
  out_only       | "Out only"
  home_only      | "Home only"
  absent         | "Not coming"
  away           | "Away until further notice"
}

pub const max_seats = 9
pub const max_drives = 999

pub type Seats = Int where 1 <= it <= max_seats, "A car has from 1 to 9 seats."
pub type DetourKm = Int where 0 <= it <= 500, "Enter whole kilometers, from 0 to 500."
pub type FuelRate = Int where 0 <= it <= 100_000
pub type Drives = Int where 0 <= it <= max_drives, "Enter a whole number, from 0 to 999."

// The seats include the driver's, and the detour is for each leg.
pub data Car is Json {
  seats: Seats = 5,
  detour_km: DetourKm = 8,
  cents_per_100_km: FuelRate = 1100,
  is_offered: Bool = true,
}

// When someone is willing to leave the ground, in minutes after full time.
pub data Leaving is Json { earliest: Minutes = 0, latest: Minutes = 60 } where earliest <= latest

pub data Child is Json { name: Text, is_coming: Bool = true }

// A Fan is an adult, together with the children who are in their care. Seats are only ever given to
// a whole Fan, so there's no way to write down a plan that parts a child from their adult.
pub data Fan is Json {
  key id: FanId,
  name: Text,
  home: Spot,
  address: Text = "",
  travel: Travel = :both,
  ready_at: TimeOfDay? = none,
  leaving: Leaving = Leaving {},
  children: List<Child> = [],
  car: Car? = none,
  drives: Drives = 0,
}

pub fn Fan.is_coming(self) -> Bool {
  claim result == (@wants(:out) or @wants(:home))

  @travel is not :absent | :away
}

pub fn Fan.wants(self, leg: Leg) -> Bool {
  match leg {
    :out => @travel is :both | :out_only
    :home => @travel is :both | :home_only
  }
}

// How many seats they need.
pub fn Fan.heads(self) -> Int { 1 + @children.count(child => child.is_coming) }

pub fn Fan.is_ready_at(self, minute: Int) -> Bool { minute >= (@ready_at else return true) }

// Their car, if it can be used for this match.
pub fn Fan.offered_car(self) -> Car? {
  car = try @car
  if car.is_offered and @is_coming() { car } else { none }
}

// Only being away carries over to the next match. Anything else could leave someone behind.
pub fn Fan.reset_for_next_match(edit self) {
  if edit @car is some(car) { car.is_offered = true }
  if @travel == :away { return }
  @travel = :both
  @children = @children.map(child => Child { ..child, is_coming: true })
}

pub fn Fan.withdraw_car(edit self) {
  if edit @car is some(car) { car.is_offered = false }
}
