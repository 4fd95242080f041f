// An invented club of forty, for a first visit.
import ./rules/club { Club, MatchId }
import ./rules/fan { Car, Child, Fan, FanId, Travel }
import ./rules/fan_form { Mood }
import ./rules/fixture { Fixture }
import ./rules/sketch { Place, Spot }

// It's planned when the page is built, so that the first screen doesn't wait.
pub const wexcombe = planned()

fn planned() -> Club {
  // Clubs in older saves count their matches from 0.
  var sample = Club(match_id: MatchId(1_000_000))
  sample.name = "Wexcombe Town"
  sample.places = places()
  sample.set_fixture(Fixture {
    opponent: "Northgate Rovers",
    road_out: Spot { x: 880, y: 130 },
    road_km: 86,
    road_minutes: 65,
    map_km: 22,
  })

  for at, fan in fans() { sample.save_fan(Fan { ..fan, id: FanId(at + 1) }) }
  sample.replan()
  sample
}

fn places() -> List<Place> {
  [
    Place { name: "Wexcombe", spot: Spot { x: 300, y: 258 } },
    Place { name: "Millbrook", spot: Spot { x: 130, y: 52 } },
    Place { name: "Fernhill", spot: Spot { x: 545, y: 48 } },
    Place { name: "Stoke Green", spot: Spot { x: 630, y: 660 } },
    Place { name: "Saltmarsh", spot: Spot { x: 130, y: 510 } },
    Place { name: "Kiln Cross", spot: Spot { x: 850, y: 462 } },
  ]
}

fn fans() -> List<Fan> {
  [
    adult("Maureen", 300, 310, "4 Corn Street", :easy, car: car(5, 8, 1150), drives: 4),
    adult("Dev", 368, 292, "The Old Bakery", :hurry, car: car(5, 7, 1000), drives: 1),
    adult("Tom", 236, 338, "17 Tanner's Row", :stay),
    adult("Aisha", 432, 322, "9 Abbey Walk", :hurry, children: ["Zara"]),
    adult("Gordon", 292, 378, "31 Corn Street", :stay, car: car(5, 10, 1300), drives: 0),
    adult("Lena", 360, 362, "Outside the library", :drink),
    adult("Kwame", 424, 392, "2 Bridge End", :easy, car: car(4, 6, 900), drives: 3),
    adult("Pat", 232, 410, "12 Tanner's Row", :hurry),
    adult("Siobhan", 348, 432, "The Market Cross", :stay, travel: :out_only),
    adult("Rory", 286, 452, "6 Quay Hill", :drink, ready_at: 12 * 60 + 30),
    adult("Bill", 84, 112, "Mill Farm", :easy, car: car(7, 12, 1500), drives: 1),
    adult("Nadia", 150, 96, "3 Weir Lane", :hurry, children: ["Sami", "Leila"]),
    adult("Owen", 196, 152, "The Wheatsheaf", :stay, car: car(5, 8, 1100), drives: 2),
    adult("Hattie", 128, 168, "8 Weir Lane", :stay),
    adult("Joe", 68, 196, "1 Brook Cottages", :easy),
    adult("Priya", 500, 104, "22 Bracken Rise", :hurry, car: car(5, 8, 450), drives: 0, children: [
      "Arjun",
    ]),
    adult("Colin", 570, 92, "5 Beacon Road", :drink, car: car(5, 6, 1200), drives: 5),
    adult("Mei", 618, 146, "The school gates", :drink),
    adult("Frank", 548, 164, "14 Beacon Road", :easy),
    adult("Ines", 478, 178, "7 Bracken Rise", :stay, car: car(4, 8, 950), drives: 1),
    adult("Stu", 580, 470, "The Green", :drink, car: car(5, 9, 1250), drives: 1),
    adult("Yusuf", 650, 452, "11 Pound Lane", :hurry, car: car(5, 6, 1050), drives: 3),
    adult("Carol", 712, 498, "Stoke Garage", :easy, car: car(5, 10, 1000), drives: 0),
    adult("Danny", 640, 528, "20 Pound Lane", :stay),
    adult("Bea", 570, 548, "2 Church View", :hurry, children: ["Finn"]),
    adult("Marek", 690, 584, "9 Church View", :drink),
    adult("Wendy", 96, 566, "Harbor House", :hurry, car: car(5, 10, 1100), drives: 2),
    adult("Alf", 164, 552, "The lifeboat shed", :easy),
    adult("Gita", 216, 604, "4 Sea Wall", :drink, car: car(5, 10, 1000), drives: 1),
    adult("Lewis", 140, 626, "10 Sea Wall", :drink, children: ["Evie"]),
    adult("Rosa", 790, 290, "1 Potters Yard", :easy, car: car(4, 5, 850), drives: 4),
    adult("Ken", 858, 318, "The Brickmakers", :stay),
    adult("Tilly", 800, 362, "6 Potters Yard", :easy, travel: :home_only),
    adult("Hugh", 872, 394, "Kiln Farm", :hurry),
  ]
}

fn car(seats: Int, detour_km: Int, cents_per_100_km: Int) -> Car {
  Car { seats, detour_km, cents_per_100_km }
}

fn adult(
  name: Str,
  x: Int,
  y: Int,
  address: Str,
  mood: Mood,
  car: Car? = none,
  drives: Int = 0,
  children: [Str] = [],
  travel: Travel = :both,
  ready_at: Int? = none,
) -> Fan {
  Fan {
    id: FanId(0),
    name,
    home: Spot { x, y },
    address,
    travel,
    ready_at,
    leaving: mood.leaving,
    children: children.map(child => Child { name: child }),
    car,
    drives,
  }
}

test "the sample has forty people, who all have seats" {
  plan = wexcombe.plan()
  expect wexcombe.fans.sum(fan => fan.heads()) == 40
  expect wexcombe.fans.all(fan => plan.is_seated(fan.id))
}
