import random
import ./helpers { planned_club, random_fans, test_fixture, walker, with_children }

test "a form that's saved untouched gives back the same supporter" (
  seed: u32,
  kickoff: clock.TimeOfDay,
) {
  var rng = random.new(seed)
  var fan = Fan { ..random_fans(edit rng, 1)[0], address: "3 Mill Lane" }

  // The form refuses a car that's too small for its own driver's children.
  if edit fan.car is some(car) { car.seats += 2 }
  var club = Club()
  club.set_fixture(Fixture { ..test_fixture, kickoff })
  expect FanForm.of(club, fan).saved_in(club).fans == [fan]
}

fn families() -> Club {
  planned_club([
    with_children(walker(0, "Ann", 100), ["Kit", "Lou"]),
    with_children(walker(1, "Bo", 200), ["Max"]),
    walker(2, "Cy", 300),
  ])
}

// Each child beside their adult's id, such as "Kit 0".
fn roll(club: Club) -> List<Text> {
  club.fans.flat_map(fan => fan.children.map(child => "{child.name} {Int(fan.id)}")).sorted()
}

test "children who are handed over join the adult's own" {
  club = families()
  var form = FanForm.of(club, club.fans[0])
  for edit row in form.children { row.adult = 1 }
  form.children[1].is_coming = false
  saved = form.saved_in(club)
  expect roll(saved) == ["Kit 1", "Lou 1", "Max 1"]
  expect saved.fans.map(fan => fan.heads()) == [1, 3, 1]
}

test "a child can't be handed to an adult who has gone" {
  var club = families()
  var form = FanForm.of(club, club.fans[0])
  form.children[0].adult = 2
  club.remove_fan(FanId(2))
  expect form.saved_in(club) fails Mistake { text: "Choose an adult for Kit." }
}

type Adult = Int where 0 <= it < 3
type Tab = Int where 0 <= it < 3
type Step = open(Tab, Adult) | hand_over(Tab, to: Adult) | save(Tab)

test "however three tabs hand children round, each child has just one adult" (steps: [Step; 20]) {
  var club = families()
  var forms = club.fans.map(fan => FanForm.of(club, fan))
  for step in steps {
    match step {
      :open(tab, adult) => forms[tab] = FanForm.of(club, club.fans[adult])
      :hand_over(tab, to) => if not forms[tab].children.is_empty() {
        forms[tab].children[0].adult = to
      }
      :save(tab) => {
        form = forms[tab]
        is_stale = club.fans[Int(form.id)] != form.opened
        club = form.saved_in(copy club) catch _ {
          expect is_stale
          continue
        }

        expect form.children.all(row => roll(club).has("{row.name} {row.adult}"))
      }
    }

    expect roll(club).map(line => Text(line.cut(' ').0)) == ["Kit", "Lou", "Max"]
  }
}
