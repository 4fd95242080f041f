// Which dialog is open, and whether a click on the map adds someone.
import ./rules/fan { Fan, FanId }
import ./rules/fan_form { Mood }
import ./rules/sketch { Spot }
import ./state

pub type Editor = fan(Fan)

pub var editor: Editor? = none
pub var is_placing = false

pub fn open(chosen: Editor) { @editor = chosen }

pub fn close() { @editor = none }

pub fn set_placing(is_on: Bool) { @is_placing = is_on }

pub fn edit_fan(id: FanId) { open(:fan(state.club.fan(id) else return)) }

pub fn add_fan(home: Spot) {
  open(:fan(Fan { id: state.club.next_id(), name: "", home, leaving: Mood.easy.leaving }))
}
