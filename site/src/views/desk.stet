// The side of the page where the organizer works.
import icons { Icon }
import ../state
import ./cars { CarsPanel }

pub view Desk() {
  <section class="desk" aria-label="Plan">
    <div class="bar">
      <div class="actions">
        <button
          class="ghost icon"
          aria-label="Undo"
          data-tip="Undo"
          disabled={not state.can_undo}
          on.click={state.undo_change()}
        >
          <Icon name={icons.undo_2}/>
        </button>
        <button
          class="ghost icon"
          aria-label="Redo"
          data-tip="Redo"
          disabled={not state.can_redo}
          on.click={state.redo_change()}
        >
          <Icon name={icons.redo_2}/>
        </button>
        <button
          id="replan"
          class="primary"
          aria-busy={state.replan.running}
          disabled={state.summary.people_coming == 0}
          on.click={state.replan()}
        >
          <Icon name={icons.route}/>
          if state.summary.cars.is_empty() { "Plan cars" } else { "Replan" }
        </button>
      </div>
    </div>
    <CarsPanel/>
  </section>
}
