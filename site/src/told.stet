// What each adult was last told.
import json { Json }
import storage
import ./by_match { ByMatch }
import ./rules/arrangements { Told }
import ./rules/telling { Call, calls_for }
import ./state

data Records { by_match: ByMatch<Told> = ByMatch(Map()) }

Records is Json

live records = storage.slot("told", Records {})

pub live record: Told? = @records.value.by_match.get(state.club.match_id)

pub live calls: List<Call> =
  @record.map(told => calls_for(told, state.plan, state.club.fans)) else []

pub fn set_record(told: Told) {
  match_id = state.club.match_id
  @records.change(it => it.by_match.set(match_id, told))
}

pub fn record_call(call: Call) {
  match_id = state.club.match_id
  @records.change(it => {
    if edit it.by_match.get(match_id) is some(told) { told.by_adult[call.fan.id] = call.now }
  })
}
