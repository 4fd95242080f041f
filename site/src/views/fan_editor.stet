// The dialog for adding a supporter, or changing one.
import icons { Icon }
import widgets/dialog
import widgets/toasts
import ../editing
import ../rules/fan { Fan, Travel }
import ../rules/fan_form { FanForm, Mood }
import ../rules/words
import ../state

pub view FanEditor(fan: Fan) {
  var form = FanForm.of(state.club, fan)
  var problem: Text? = none
  live is_new = @form.opened is none
  live title = if @is_new { "New supporter" } else { fan.name }

  fn save() {
    saved = @form.saved_in(copy state.club) catch mistake {
      @problem = mistake.text
      return
    }

    state.replace_club(saved)
    editing.close()
  }

  action remove() {
    skip if running

    children = words.list(fan.children.map(child => child.name))
    if not fan.children.is_empty() {
      detail = "That also removes {children}. To keep a child, first give them another adult and press Save."
      if not await dialog.confirm(
        "Remove {fan.name}?",
        detail: detail,
        accept: "Remove them all",
        is_destructive: true,
      ) {
        return
      }
    }

    smaller = @form.removed_from(copy state.club) catch mistake {
      @problem = mistake.text
      return
    }

    state.replace_club(smaller)
    toasts.show("Removed {fan.name}. Undo will bring them back.")
    editing.close()
  }

  <dialog.AlertDialog class="editor" aria-label={@title} on.close={editing.close()}>
    <form on.submit={save()} on.input={@problem = none}>
      <h2>{@title}</h2>
      <div class="fields">
        <label>
          "Name" <input autofocus={@is_new} autocomplete="off" value={edit @form.name}/>
        </label>
        <label>
          "Pickup address"
          <input autocomplete="off" placeholder="Optional" value={edit @form.address}/>
        </label>
      </div>
      <TripFields form={edit @form}/>
      <CarFields form={edit @form}/>
      <ChildFields form={edit @form}/>
      <div class="ending">
        if @problem is some(text) { <p class="alert danger" role="alert">{text}</p> }
        <footer>
          if not @is_new {
            <button type="button" class="ghost danger remove" on.click={remove()}>"Remove"</button>
          }
          <button type="button" on.click={editing.close()}>"Cancel"</button>
          <button class="primary">"Save"</button>
        </footer>
      </div>
    </form>
  </dialog.AlertDialog>
}

view TripFields(edit form: FanForm) {
  live leaving = @form.leaving(state.club.fixture) catch _ { none }

  <div class="fields">
    <label>
      "Trips"
      <select value={edit @form.travel}>
        for travel in Travel.all { <option value={travel.name}>{travel.label}</option> }
      </select>
    </label>
    <label>"Can't set off before" <input type="time" value={edit @form.ready_at}/></label>
  </div>
  <fieldset>
    <legend>"Leaving the ground"</legend>
    <div class="segmented moods">
      for mood in Mood.all {
        <button
          type="button"
          aria-pressed={@leaving == mood.leaving}
          on.click={@form.set_leaving(state.club.fixture, mood.leaving)}
        >
          {mood.label}
        </button>
      }
    </div>
    <div class="fields">
      <label>"Earliest" <input type="time" value={edit @form.earliest}/></label>
      <label>"Latest" <input type="time" value={edit @form.latest}/></label>
    </div>
  </fieldset>
}

view CarFields(edit form: FanForm) {
  <fieldset>
    <legend>"Car"</legend>
    <div class="row">
      <label><input type="checkbox" role="switch" checked={edit @form.has_car}/>"Has a car"</label>
      if @form.has_car {
        <label>
          <input type="checkbox" role="switch" checked={edit @form.is_offered}/>
          "Can drive to this match"
        </label>
      }
    </div>
    if @form.has_car {
      <div class="fields">
        <label>
          "Seats, with the driver's" <input inputmode="numeric" value={edit @form.seats}/>
        </label>
        <label>
          "Longest detour each way, km" <input inputmode="numeric" value={edit @form.detour_km}/>
        </label>
        <label>
          "Fuel for 100 km, {state.club.currency.sign}"
          <input inputmode="decimal" value={edit @form.fuel}/>
        </label>
        <label>"Drives this season" <input inputmode="numeric" value={edit @form.drives}/></label>
      </div>
    }
  </fieldset>
}

view ChildFields(edit form: FanForm) {
  live other_adults = state.club.fans.filter(fan => fan.id != @form.id).sorted_by(fan => fan.name)

  <fieldset>
    <legend>"Children"</legend>
    for at, child in @form.children {
      <div class="child">
        <input
          aria-label="Name of child {at + 1}"
          placeholder="Name"
          autofocus={child.name.is_empty()}
          value={edit @form.children[at].name}
        />
        <select aria-label="Adult for child {at + 1}" value={edit @form.children[at].adult}>
          <option value="{Int(@form.id)}">"with this adult"</option>
          for adult in @other_adults {
            <option value="{Int(adult.id)}">
              if adult.travel == :both {
                "with {adult.name}"
              } else {
                "with {adult.name} ({adult.travel.label.lower_ascii()})"
              }
            </option>
          }
        </select>
        <label><input type="checkbox" checked={edit @form.children[at].is_coming}/>"Coming"</label>
        <button
          type="button"
          class="ghost icon"
          aria-label="Remove child {at + 1}"
          on.click={@form.children.retain(it => it.row != child.row)}
        >
          <Icon name={icons.x}/>
        </button>
      </div>
    }
    <div class="row">
      <button type="button" class="small" on.click={@form.add_child()}>
        <Icon name={icons.plus}/>"Add a child"
      </button>
      <small class="muted">
        "Children are collected with their adult, and always share their car."
      </small>
    </div>
  </fieldset>
}
