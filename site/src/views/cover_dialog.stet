// The dialog that shows a cover. Nothing changes unless it's accepted.
import widgets/dialog
import ../editing
import ../rules/cover as covers { Cover }
import ../rules/words
import ../state
import ../told
import ./calls { CallList }
import ./stale_notice { StaleNotice }

pub view CoverDialog() {
  var club = state.club
  var record = told.record
  var has_pins = state.summary.cars.any(car => car.note.is_pinned)
  var changes_pinned_cars = false
  var found: Cover? = none
  live is_record_stale = told.record != @record
  live can_accept =
    (@found?.is_a_change() else false) and not editing.is_stale and not @is_record_stale

  task search {
    restart on @changes_pinned_cars

    // The search holds up the page for a moment, so let the dialog show that it's busy first.
    @found = none
    await sleep(50ms)
    cover = Cover(@club, @record, @changes_pinned_cars)
    await state.catch_up()
    @found = cover
  }

  fn accept() {
    cover = copy (@found else return)
    if not @can_accept { return }
    if @record is none { told.set_record(cover.known) }
    editing.save(club => cover.proposal.apply_to(edit club))
  }

  <dialog.Dialog class="editor cover" aria-label="Cover" on.close={editing.close()}>
    <form on.submit={accept()}>
      <h2>"Cover"</h2>
      if @has_pins {
        <label>
          <input type="checkbox" role="switch" checked={edit @changes_pinned_cars}/>
          "Change pinned cars too"
        </label>
      }
      <div class="findings" role="status">
        match @found {
          some(cover) => <Findings cover={cover} has_record={@record is not none}/>
          none => <p class="muted">"Looking for seats…"</p>
        }
      </div>
      <div class="ending">
        <StaleNotice is_record_stale={@is_record_stale}/>
        <footer>
          if @found?.is_a_change() == false {
            <button type="button" on.click={editing.close()}>"Close"</button>
          } else {
            <button type="button" on.click={editing.close()}>"Cancel"</button>
            <button class="primary" disabled={not @can_accept}>"Accept"</button>
          }
        </footer>
      </div>
    </form>
  </dialog.Dialog>
}

view Findings(cover: Cover, has_record: Bool) {
  live preview = cover.preview()

  if cover.is_a_change() {
    <p class="outcome">
      <strong>"{@preview.people_seated}/{@preview.people_coming}"</strong>" would be seated."
    </p>
    <p class="new-drivers">
      if @preview.new_drivers.is_empty() {
        "Nobody else would have to drive."
      } else {
        "{words.list(@preview.new_drivers)} would now drive."
      }
    </p>
  } else {
    <p class="outcome">"Cover can seat nobody more."</p>
    <p class="muted">"It never takes a seat from someone who has one, or stands a driver down."</p>
  }
  if not @preview.waiting.is_empty() {
    <h3>"Still waiting"</h3>
    <ul class="still-waiting">
      for it in @preview.waiting key it.fan.id {
        <li><strong>{words.party(it.fan)}</strong>" "<span>{it.reason}</span></li>
      }
    </ul>
  }
  if cover.is_a_change() {
    <h3>"To tell: {@preview.calls.size.with_noun("adult", "adults")}"</h3>
    if not has_record {
      <p class="muted">
        "Nothing's recorded yet, so accepting records that everyone was told of the plan as it stands."
      </p>
    }
    <CallList calls={@preview.calls}>
      view buttons(_) {}
    </CallList>
  }
}
