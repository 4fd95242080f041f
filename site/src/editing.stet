// Which dialog is open, and whether a click on the map adds someone.
import ./rules/club { Club, Piece }
import ./rules/fan { Fan, FanId }
import ./rules/fan_form { Mood }
import ./rules/sketch { Place, Spot }
import ./state

pub type Editor = fan(Fan) | seats(Fan) | place(Place?) | match_details | club_settings | cover

pub var editor: Editor? = none
pub var is_placing = false

// Only another tab can change the club while a dialog is open.
var club_when_opened = Club()
pub live is_stale = state.club != @club_when_opened

pub action open(chosen: Editor) {
  restart if running

  // A click that's made during a search is heard before the new plan is saved.
  await until not state.replan.running
  (@editor, @club_when_opened) = (chosen, state.club)
}

pub fn close() { @editor = none }

// Saves a dialog, unless its fields could write over another tab's work. A supporter's form holds
// more typing, so it has a finer check of its own.
pub fn save<E: Copy>(make_change: fn(edit Club) fails E) fails E {
  if @is_stale { return }
  state.change(make_change)
  close()
}

pub fn set_placing(is_on: Bool) { @is_placing = is_on }

pub fn edit_fan(id: FanId) { open(:fan(state.club.fan(id) else return)) }

pub fn edit_piece(piece: Piece) {
  match piece {
    :home(id) => edit_fan(id)
    :place(at) => open(:place(state.club.places.get(at)))
    :road_out => open(:match_details)
  }
}

pub fn add_fan(home: Spot) {
  open(:fan(Fan { id: FanId(state.new_id()), name: "", home, leaving: Mood.easy.leaving }))
}
