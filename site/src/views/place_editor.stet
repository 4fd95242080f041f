// The dialog for a name on the map.
import unicode
import widgets/dialog
import ../editing
import ../rules/sketch { Place }
import ./stale_notice { StaleNotice }

// `place` is none for a new name, which starts in the middle of the map.
pub view PlaceEditor(place: Place?) {
  var name = place?.name else ""

  fn finish(kept: Place?) { editing.save(club => club.replace_place(place, kept)) }

  <dialog.Dialog class="editor" aria-label="Place name" on.close={editing.close()}>
    <form
      on.submit={finish(Place { name: unicode.trim(@name), spot: place?.spot else sketch.middle })}
    >
      <h2>"Name a place"</h2>
      <label>
        "Village or district"
        <input autofocus autocomplete="off" value={edit @name}/>
      </label>
      <small class="muted">
        "It helps you find your way round the map. Drag it to where it belongs."
      </small>
      <div class="ending">
        <StaleNotice/>
        <footer>
          if place is not none {
            <button type="button" class="ghost danger remove" on.click={finish(none)}>
              "Remove"
            </button>
          }
          <button type="button" on.click={editing.close()}>"Cancel"</button>
          <button class="primary" disabled={@name.is_blank()}>"Save"</button>
        </footer>
      </div>
    </form>
  </dialog.Dialog>
}
