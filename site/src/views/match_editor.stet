// The dialog for the match's times, and the way to the ground.
import time
import unicode
import widgets/dialog
import ../editing
import ../rules/clock
import ../rules/fixture { Fixture, Minutes, RoadKm }
import ../state
import ./stale_notice { StaleNotice }

pub view MatchEditor() {
  var opponent = state.club.fixture.opponent
  var kickoff: time.TimeOfDay? = clock.to_field(state.club.fixture.kickoff)
  var minutes_early: Minutes? = state.club.fixture.minutes_early
  var match_minutes: Minutes? = state.club.fixture.match_minutes
  var road_km: RoadKm? = state.club.fixture.road_km
  var road_minutes: Minutes? = state.club.fixture.road_minutes

  fn entered() -> Fixture? {
    Fixture {
      ..state.club.fixture,
      opponent: unicode.trim(@opponent),
      kickoff: clock.from_field(try @kickoff),
      minutes_early: try @minutes_early,
      match_minutes: try @match_minutes,
      road_km: try @road_km,
      road_minutes: try @road_minutes,
    }
  }

  fn save() {
    changed = entered() else return
    editing.save(club => club.set_fixture(changed))
  }

  <dialog.AlertDialog class="editor" aria-label="Match" on.close={editing.close()}>
    <form on.submit={save()}>
      <h2>"Match details"</h2>
      <div class="fields">
        <label>"Opponent" <input autocomplete="off" value={edit @opponent}/></label>
        <label>"Kick-off" <input type="time" required value={edit @kickoff}/></label>
        <label>
          "Minutes to arrive early"
          <input inputmode="numeric" required value={edit @minutes_early}/>
        </label>
        <label>
          "Minutes until full time"
          <input inputmode="numeric" required value={edit @match_minutes}/>
        </label>
      </div>
      <small class="muted">"Everyone's times for leaving the ground move with full time."</small>
      <fieldset>
        <legend>"From the road out of town to the ground"</legend>
        <div class="fields">
          <label>"Distance, km" <input inputmode="numeric" required value={edit @road_km}/></label>
          <label>
            "Driving time, minutes" <input inputmode="numeric" required value={edit @road_minutes}/>
          </label>
        </div>
      </fieldset>
      <div class="ending">
        <StaleNotice/>
        <footer>
          <button type="button" on.click={editing.close()}>"Cancel"</button>
          <button class="primary">"Save"</button>
        </footer>
      </div>
    </form>
  </dialog.AlertDialog>
}
