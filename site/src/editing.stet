// Which dialog is open, and whether a click on the map adds someone.
import ./rules/club { Piece }
import ./rules/fan { Fan, FanId }
import ./rules/fan_form { Mood }
import ./rules/sketch { Place, Spot }
import ./state

pub type Editor = fan(Fan) | seats(Fan) | place(Place?) | match_details | club_settings

pub var editor: Editor? = none
pub var is_placing = false

pub fn open(chosen: Editor) { @editor = chosen }

pub fn close() { @editor = none }

pub fn set_placing(is_on: Bool) { @is_placing = is_on }

pub fn edit_fan(id: FanId) { open(:fan(state.club.fan(id) else return)) }

pub fn edit_piece(piece: Piece) {
  match piece {
    :home(id) => edit_fan(id)
    :place(at) => open(:place(state.club.places.get(at)))
    :road_out => open(:match_details)
  }
}

pub fn add_fan(home: Spot) {
  open(:fan(Fan { id: FanId(state.new_id()), name: "", home, leaving: Mood.easy.leaving }))
}
