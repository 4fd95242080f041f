// The match, and the way to it.
import json { Json }
import ./clock { TimeOfDay }
import ./sketch { Spot }

pub type Minutes = Int where 0 <= it <= 720, "Enter whole minutes, from 0 to 720."
pub type RoadKm = Int where 0 <= it <= 2000, "Enter whole kilometers, from 0 to 2000."
pub type MapKm = Int where 1 <= it <= 200, "Enter whole kilometers, from 1 to 200."

// An away ground is usually far off the map. So every car leaves the map by one road, and they all
// have the same way to go from there.
pub data Fixture is Json {
  opponent: Text = "",
  kickoff: TimeOfDay = 15 * 60,
  minutes_early: Minutes = 45,
  match_minutes: Minutes = 120,
  road_out: Spot = Spot { x: 940, y: 90 },
  road_km: RoadKm = 80,
  road_minutes: Minutes = 60,
  map_km: MapKm = 20,
}

// When the cars should reach the ground.
pub fn Fixture.arrival(self) -> Int { @kickoff - @minutes_early }

pub fn Fixture.full_time(self) -> Int { @kickoff + @match_minutes }

// The map is 1,000 units wide, so a unit has as many meters as the map has kilometers.
pub fn Fixture.meters(self, from: Spot, to: Spot) -> Int { from.units_to(to) * @map_km }

pub fn Fixture.ground_name(self) -> Text {
  if @opponent.is_empty() { "The ground" } else { @opponent }
}

pub fn Fixture.title(self) -> Text {
  if @opponent.is_empty() { "The next away match" } else { "Away at {@opponent}" }
}
