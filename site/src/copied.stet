// The message that was last copied for each car.
import json { Json }
import storage
import ./by_match { ByMatch }
import ./rules/club { MatchId }
import ./rules/fan { FanId }
import ./state

data Copies { by_match: ByMatch<Map<FanId, Text>> = ByMatch(Map()) }

Copies is Json {
  is_saved = true
  version = 2
  fn upgrade(take old: CopiesV1) -> Copies {
    var upgraded = Copies {}
    upgraded.by_match.set(MatchId(0), old.by_driver)
    upgraded
  }
}

// These were for the match that was open, whose club was saved without an id and so is read as 0.
data CopiesV1 is Json { by_driver: Map<FanId, Text> = Map() }

pub type Status = not_copied | copied | changed

live copies = storage.slot("copied", Copies {})
live by_driver: Map<FanId, Text> = @copies.value.by_match.get(state.club.match_id) else Map()

pub fn status(driver: FanId, message: Str) -> Status {
  copied = @by_driver.get(driver) else return :not_copied
  if copied == message { :copied } else { :changed }
}

pub fn record(driver: FanId, message: Str) {
  match_id = state.club.match_id
  @copies.change(it => {
    var messages: Map<FanId, Text> = it.by_match.get(match_id) else Map()
    messages[driver] = message
    it.by_match.set(match_id, messages)
  })
}

// The title is the message's first line, which still names a driver who has since been removed.
pub data Stale { key driver: FanId, title: Text }

// The messages for cars that are no longer going.
pub fn stale(drivers: [FanId]) -> List<Stale> {
  var found = List<Stale>()
  for driver, message in @by_driver {
    if not drivers.has(driver) { found.push(Stale { driver, title: message.cut('\n').0 }) }
  }

  found
}

pub fn forget(driver: FanId) {
  match_id = state.club.match_id
  @copies.change(it => {
    if edit it.by_match.get(match_id) is some(messages) { messages.retain((id, _) => id != driver) }
  })
}
