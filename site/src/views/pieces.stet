// Moving things about on the map, by dragging or with the arrow keys. A drag changes nothing until
// the piece is dropped, so one that's interrupted leaves no trace.
import page
import extra/sortable/dragging
import ../editing
import ../rules/club { Piece }
import ../rules/sketch { Spot }
import ../state

const units_a_key = 10

data Held { piece: Piece, spot: Spot? = none }

var held: Held? = none

// A browser may end a drag with a click, so the latest press is remembered until the next.
data Press { is_finger: Bool = false, has_dragged: Bool = false }

var press = Press {}

live drag = dragging.drag<Piece>(
  on.lift: lift(value),
  on.follow: follow(),
  on.drop: put_down(),
  on.cancel: @held = none,
)

// Where to draw a piece, which is under the pointer while it's held.
pub fn drawn_at(piece: Piece, resting: Spot) -> Spot {
  if @held is some(it) and it.piece == piece { it.spot else resting } else { resting }
}

fn spot_under(client_x: F64, client_y: F64) -> Spot? {
  sheet = try page.rect("#sheet")
  Spot.within((client_x - sheet.x) / sheet.width, (client_y - sheet.y) / sheet.height)
}

// A finger lifts a piece by resting, and may still be a slow tap. A mouse has already moved.
fn lift(piece: Piece) {
  @held = Held { piece }
  if not @press.is_finger { follow() }
}

fn follow() {
  @press.has_dragged = true
  spot = spot_under(@drag.pointer.x, @drag.pointer.y)
  if edit @held is some(it) { it.spot = spot }
}

fn put_down() {
  dropped = @held.take() else return
  spot = dropped.spot else return
  state.change(club => club.move_piece(dropped.piece, spot))
}

// The drag itself goes on until the pointer is let go, so that its end isn't taken for a click.
pub fn put_back() { @held = none }

fn begin_press(piece: Piece, pointer: PointerEvent) {
  @press = Press { is_finger: pointer.touch }
  @drag.begin(piece, pointer.handle)
}

// A screen reader's click may come with no press, and then has no count.
fn click(piece: Piece, count: Int) {
  if count == 0 or not @press.has_dragged { editing.edit_piece(piece) }
}

fn nudge(piece: Piece, from: Spot, key: KeyEvent) {
  (across, down) = match key.key {
    "ArrowLeft" => (-units_a_key, 0)
    "ArrowRight" => (units_a_key, 0)
    "ArrowUp" => (0, -units_a_key)
    "ArrowDown" => (0, units_a_key)
    else => return
  }

  key.prevent_default()
  state.change(club => club.move_piece(piece, from.shifted(across, down)))
}

// A press stops here, or the map would pan as well.
pub view Movable(piece: Piece, spot: Spot, label: Str, children: view(), ...g) {
  live shown = drawn_at(piece, spot)

  <g
    class="movable"
    class.held={@held?.piece == piece}
    role="button"
    tabindex="0"
    aria-label={label}
    transform="translate({@shown.x} {@shown.y})"
    on.pointerdown={
      event.stop_propagation()
      begin_press(piece, event)
    }
    on.touchmove={if @drag.is_lifted { event.prevent_default() }}
    on.click={click(piece, event.click_count)}
    on.keydown.enter.prevent={editing.edit_piece(piece)}
    on.keydown.space.prevent={editing.edit_piece(piece)}
    on.keydown={nudge(piece, spot, event)}
    ...
  >
    children()
  </g>
}
