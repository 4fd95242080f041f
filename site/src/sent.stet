// The message that was last copied for each car. It's saved apart from the club, since Undo can't
// take back a message that has been sent. It's filed by match, since Undo or a file can bring one
// back.
import json { Json }
import storage
import ./rules/club { MatchId }
import ./rules/fan { FanId }
import ./state

// That's about a season of away matches.
const most_matches = 30

data Copies { by_match: Map<MatchId, Map<FanId, Text>> = Map() }

Copies is Json {
  is_saved = true
  version = 2
  fn upgrade(take old: CopiesV1) -> Copies {
    var upgraded = Copies {}
    upgraded.by_match[MatchId(0)] = old.by_driver
    upgraded
  }
}

// These were for the match that was open, whose club was saved without an id and so is read as 0.
data CopiesV1 is Json { by_driver: Map<FanId, Text> = Map() }

pub type Status = not_copied | copied | changed

live copies = storage.slot("copied", Copies {})
live by_driver: Map<FanId, Text> = @copies.value.by_match.get(state.club.match_id) else Map()

pub fn status(driver: FanId, message: Str) -> Status {
  copied = @by_driver.get(driver) else return :not_copied
  if copied == message { :copied } else { :changed }
}

pub fn record(driver: FanId, message: Str) {
  match_id = state.club.match_id
  @copies.change(it => {
    it.by_match.get_or_insert(match_id, Map())[driver] = message
    keep_recent(edit it.by_match)
  })
}

pub fn keep_recent<T>(edit by_match: Map<MatchId, T>) {
  if by_match.size <= most_matches { return }
  oldest = by_match.keys()[0]
  by_match.retain((id, _) => id != oldest)
}

// The title is the message's first line, which still names a driver who has since been removed.
pub data Stale { key driver: FanId, title: Text }

// The messages for cars that are no longer going.
pub fn stale(drivers: [FanId]) -> List<Stale> {
  var found = List<Stale>()
  for driver, message in @by_driver {
    if not drivers.has(driver) { found.push(Stale { driver, title: message.cut('\n').0 }) }
  }

  found
}

pub fn forget(driver: FanId) {
  match_id = state.club.match_id
  @copies.change(it => {
    if edit it.by_match.get(match_id) is some(messages) { messages.retain((id, _) => id != driver) }
  })
}
