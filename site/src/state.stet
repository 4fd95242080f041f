// The saved club, and what's worked out from it.
import storage
import extra/undo
import widgets/toasts
import ./rules/club as clubs { Club }
import ./rules/fan { FanId, Leg }
import ./rules/plan as plans { Plan }
import ./rules/proposal { Proposal }
import ./rules/summary as summaries { Summary }
import ./sample

var history = undo.History<Club>.new(max_steps: 100)

// Undo would erase another tab's work, so it starts afresh when one saves.
live saved = storage.slot("club", sample.wexcombe, on.outside_change: @history.clear())

pub live club: Club = @saved.value
pub live plan: Plan = @club.plan()
pub live summary: Summary = Summary.of(@club, @plan)

pub live is_unreadable = @saved.is_unreadable
pub live can_undo = @history.can_undo()
pub live can_redo = @history.can_redo()

// The leg that the map shows, and the driver whose route stands out on it.
pub var leg = Leg.out
var pointed_at: FanId? = none
pub live spotlight: FanId? = @summary.cars.first_where(car => car.id == @pointed_at)?.id

pub fn show_leg(chosen: Leg) { @leg = chosen }

pub fn set_spotlight(driver: FanId?) { @pointed_at = driver }

// Open forms, and what was copied or told, hold ids, so none may be used twice. A counter would be
// wound back by Undo or an older file, and two tabs could both take its next number.
pub fn new_id() -> Int { Random.below(1 << 52) }

// Every change to the club goes through here, and is one step for Undo.
pub fn replace_club(changed: Club) {
  if changed == @club { return }
  @history.record(copy @club)
  @saved.set(changed)
}

pub fn change<E: Copy>(make_change: fn(edit Club) fails E) fails E {
  // Only a supporter's form may add, move or remove a child.
  claim before replace_club(changed) { clubs.have_same_children(old @club, changed) }

  var changed = copy @club
  make_change(edit changed)
  replace_club(changed)
}

pub fn undo_change() {
  var restored = copy @club
  if @history.undo(edit restored) { @saved.set(restored) }
}

pub fn redo_change() {
  var restored = copy @club
  if @history.redo(edit restored) { @saved.set(restored) }
}

// The list of those who need a ride is above the cars, so it may have been scrolled out of sight.
pub fn point_out_waiting() {
  if not @summary.waiting.is_empty() { Window.scroll_into_view("waiting") }
}

// A browser doesn't show a page what other tabs have saved until the page is idle. So a search has
// to be followed by this, before its answer is trusted to fit the club.
pub fn catch_up() {
  // One longer pause wouldn't do. Drawing can use it all up, and then only one save gets in.
  for _ in 0..6 { await sleep(5ms) }
  @saved.read_again()
}

pub action replan() {
  skip if running

  // The search holds up the page for a moment, so let the button show that it's busy first.
  await sleep(30ms)
  proposal = Proposal.of_replan(@club)
  await catch_up()
  if @club != proposal.before {
    toasts.show(
      "The club changed while Replan was searching, so Replan has changed nothing. Press it again.",
      duration: 8s,
    )
    return
  }

  before = copy @summary
  change(it => proposal.apply_to(edit it))
  toasts.show(summaries.changes(before, @summary), duration: 8s)
  point_out_waiting()
}
