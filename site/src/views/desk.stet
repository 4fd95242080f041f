// The side of the page where the organizer works.
import icons { Icon }
import widgets/tabs
import ../state
import ./cars { CarsPanel }
import ./season { SeasonPanel }
import ./supporters { SupportersPanel }

table Tab    | label: Str {
  cars       | "Cars"
  supporters | "Supporters"
  season     | "Season"
}

pub view Desk() {
  var tab = Tab.cars

  fn replan() {
    @tab = :cars
    state.replan()
  }

  <section class="desk" aria-label="Plan">
    <div class="bar">
      <tabs.Tabs
        id="desk"
        aria-label="Views"
        items={Tab.all}
        selected={@tab}
        on.select={@tab = value}
      >
        view label(item) { {item.label} }
      </tabs.Tabs>
      <div class="actions">
        <UndoButtons/>
        <button
          id="replan"
          class="primary"
          aria-busy={state.replan.running}
          disabled={state.summary.people_coming == 0}
          on.click={replan()}
        >
          <Icon name={icons.route}/>
          if state.summary.cars.is_empty() { "Plan cars" } else { "Replan" }
        </button>
      </div>
    </div>
    <tabs.Panel id="desk" class="panel">
      match @tab {
        :cars => <CarsPanel/>
        :supporters => <SupportersPanel/>
        :season => <SeasonPanel/>
      }
    </tabs.Panel>
  </section>
}

view UndoButtons() {
  <button
    class="ghost icon"
    aria-label="Undo"
    data-tip="Undo"
    disabled={not state.can_undo}
    on.click={state.undo_change()}
  >
    <Icon name={icons.undo_2}/>
  </button>
  <button
    class="ghost icon"
    aria-label="Redo"
    data-tip="Redo"
    disabled={not state.can_redo}
    on.click={state.redo_change()}
  >
    <Icon name={icons.redo_2}/>
  </button>
}
