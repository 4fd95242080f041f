// The dialog for the club's own settings, and for saving it to a file or replacing it.
import browser
import json
import unicode
import uploads
import widgets/dialog
import widgets/toasts
import ../editing
import ../rules/club { Club, MatchId }
import ../rules/fixture { Fixture, MapKm }
import ../rules/money { Currency, Rounding }
import ../sample
import ../state
import ./stale_notice { StaleNotice }

pub view ClubEditor() {
  var name = state.club.name
  var currency = state.club.currency
  var rounding = state.club.rounding
  var map_km: MapKm? = state.club.fixture.map_km

  fn save() {
    (new_name, width) = (unicode.trim(@name), @map_km else return)
    (new_currency, new_rounding) = (@currency, @rounding)
    editing.save(club => {
      (club.name, club.currency, club.rounding) = (new_name, new_currency, new_rounding)
      club.set_fixture(Fixture { ..club.fixture, map_km: width })
    })
  }

  <dialog.AlertDialog class="editor" aria-label="Club settings" on.close={editing.close()}>
    <form on.submit={save()}>
      <h2>"Your club"</h2>
      <label>"Club name" <input autocomplete="off" value={edit @name}/></label>
      <div class="fields">
        <label>
          "Width of the map, km" <input inputmode="numeric" required value={edit @map_km}/>
        </label>
      </div>
      <div class="fields">
        <label>
          "Currency"
          <select value={edit @currency}>
            for choice in Currency.all {
              <option value={choice.name}>"{choice.sign} {choice.name}"</option>
            }
          </select>
        </label>
        <label>
          "Round fuel shares"
          <select value={edit @rounding}>
            for choice in Rounding.all {
              <option value={choice.name}>
                {choice.step.map(step => @currency.text(step)) else "Exact"}
              </option>
            }
          </select>
        </label>
      </div>
      <Copies/>
      <div class="ending">
        <StaleNotice/>
        <footer>
          <button type="button" on.click={editing.close()}>"Cancel"</button>
          <button class="primary">"Save"</button>
        </footer>
      </div>
    </form>
  </dialog.AlertDialog>
}

view Copies() {
  <fieldset>
    <legend>"Keeping it safe"</legend>
    <small class="muted">
      "The club is kept in this browser, and isn't sent anywhere. A file lets you keep a copy, or hand it to the next organizer."
    </small>
    <div class="row">
      <button
        type="button"
        class="small"
        on.click={Files.download(File([json.encode(state.club)], "carpools.json"))}
      >
        "Save to a file"
      </button>
      <uploads.FileButton
        class="small"
        accept=".json"
        multiple={false}
        on.files={for file in value { open_file(file) }}
      >
        "Open a file"
      </uploads.FileButton>
      <button type="button" class="small" on.click={await start_empty_club()}>
        "Start an empty club"
      </button>
      <button type="button" class="small" on.click={await switch_to(sample.wexcombe)}>
        "Load the sample"
      </button>
    </div>
  </fieldset>
}

action open_file(file: File) {
  queue if running

  text = await Files.read_text(file) else ""
  match json.try_decode<Club>(text) {
    some(opened) => await switch_to(opened)
    none =>
      toasts.show("That isn't a club that this page saved, so nothing has changed.", kind: :error)
  }
}

pub fn start_empty_club() { await switch_to(Club(match_id: MatchId(state.new_id()))) }

// It only asks first if there's work to lose.
fn switch_to(other: Club) {
  if state.club != sample.wexcombe and not state.club.fans.is_empty() {
    detail = "Its supporters, plan and season will go, unless you've saved them to a file."
    is_sure = await dialog.confirm(
      "Replace this club?",
      detail: detail,
      accept: "Replace it",
      is_destructive: true,
    )
    if not is_sure { return }
  }

  state.replace_club(other)
  editing.close()
}
