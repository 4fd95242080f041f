// A record for each of the last thirty matches. What was copied and what was told are both kept
// this way. They're apart from the club, since Undo can't take back what people have heard, and
// they go by match, since Undo or a file can bring one back.
import ./rules/club { MatchId }

// That's about a season of away matches.
const most_matches = 30

pub type ByMatch<T> = distinct Map<MatchId, T>

pub fn ByMatch.get<T>(self, id: MatchId) -> edit T? { @value.get(id) }

// A match's first record pushes out the oldest, if there's no room for both.
pub fn ByMatch.set<T>(edit self, id: MatchId, take record: T) {
  @value[id] = record
  if @value.size <= most_matches { return }
  oldest = @value.keys()[0]
  @value.retain((other, _) => other != oldest)
}
