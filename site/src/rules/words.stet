// Wording that the page and the messages share.
import ./clock
import ./fan { Fan }
import ./fixture { Fixture }

pub fn list(items: [Text]) -> Text {
  last = items.last() else return ""
  if items.size == 1 { last } else { "{items[..items.size - 1].join(", ")} and {last}" }
}

pub fn km(meters: Int) -> Text {
  tenths = (meters + 50) / 100
  "{(tenths / 10).with_commas()}.{tenths % 10} km"
}

pub fn children(fan: Fan) -> Text {
  list(fan.children.filter(child => child.is_coming).map(child => child.name))
}

// An adult, and the children who travel with them.
pub fn party(fan: Fan) -> Text {
  if fan.heads() == 1 { fan.name } else { "{fan.name} with {children(fan)}" }
}

pub fn leaving_times(fixture: Fixture, fan: Fan) -> Text {
  earliest = clock.text(fixture.full_time() + fan.leaving.earliest)
  latest = clock.text(fixture.full_time() + fan.leaving.latest)
  if earliest == latest { earliest } else { "{earliest}–{latest}" }
}

expect list([]) == "" and list(["a"]) == "a" and list(["a", "b", "c"]) == "a, b and c"
expect km(1_249_950) == "1,250.0 km" and km(149) == "0.1 km"
