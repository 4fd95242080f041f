// Moving things about on the map, by dragging or with the arrow keys. A drag changes nothing until
// the piece is dropped, so one that's interrupted leaves no trace.
import page
import extra/sortable/dragging
import ../editing
import ../rules/club { Piece }
import ../rules/sketch { Spot }
import ../state

const units_a_key = 10

data Held { piece: Piece, spot: Spot? = none }

var held: Held? = none

live drag = dragging.drag<Piece>(
  on.lift: @held = Held { piece: value },
  on.follow: follow(),
  on.drop: put_down(),
  on.cancel: @held = none,
)

// Where to draw a piece, which is under the pointer while it's held.
pub fn drawn_at(piece: Piece, resting: Spot) -> Spot {
  if @held is some(it) and it.piece == piece { it.spot else resting } else { resting }
}

fn spot_under(client_x: F64, client_y: F64) -> Spot? {
  sheet = try page.rect("#sheet")
  Spot.within((client_x - sheet.x) / sheet.width, (client_y - sheet.y) / sheet.height)
}

fn follow() {
  spot = spot_under(@drag.pointer.x, @drag.pointer.y)
  if edit @held is some(it) { it.spot = spot }
}

fn put_down() {
  dropped = @held.take() else return
  spot = dropped.spot else return
  state.change(club => club.move_piece(dropped.piece, spot))
}

// The drag itself goes on until the pointer is let go, so that its end isn't taken for a click.
pub fn put_back() { @held = none }

fn nudge(piece: Piece, from: Spot, key: KeyEvent) {
  (across, down) = match key.key {
    "ArrowLeft" => (-units_a_key, 0)
    "ArrowRight" => (units_a_key, 0)
    "ArrowUp" => (0, -units_a_key)
    "ArrowDown" => (0, units_a_key)
    else => return
  }

  key.prevent_default()
  state.change(club => club.move_piece(piece, from.shifted(across, down)))
}

// A press stops here, or the map would pan as well.
pub view Movable(piece: Piece, spot: Spot, label: Str, children: view(), ...g) {
  live shown = drawn_at(piece, spot)

  <g
    class="movable"
    class.held={@held?.piece == piece}
    role="button"
    tabindex="0"
    aria-label={label}
    transform="translate({@shown.x} {@shown.y})"
    on.pointerdown={
      event.stop_propagation()
      @drag.begin(piece, event.handle)
    }
    on.touchmove={if @drag.is_lifted { event.prevent_default() }}
    on.click={editing.edit_piece(piece)}
    on.keydown.enter.prevent={editing.edit_piece(piece)}
    on.keydown.space.prevent={editing.edit_piece(piece)}
    on.keydown={nudge(piece, spot, event)}
    ...
  >
    children()
  </g>
}
