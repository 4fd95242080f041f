// The plan, car by car.
import icons { Icon }
import ../copied
import ../editing
import ../rules/advice
import ../rules/summary
import ../rules/words
import ../state
import ./car_card { CarCard }
import ./to_tell { ToTell }

pub view CarsPanel() {
  <div class="stack">
    <Standing/>
    <Absentees label="Not coming" names={summary.not_coming(state.club)}/>
    <Absentees label="Away until further notice" names={summary.away(state.club)}/>
    <Reminders/>
    if state.summary.people_coming > 0 { <ToTell/> }
    <div class="cars">
      for car in state.summary.cars { <CarCard car={car}/> }
    </div>
  </div>
}

view Standing() {
  if state.summary.people_coming == 0 {
    <FirstSteps/>
  } else if not state.summary.waiting.is_empty() {
    <Waiting/>
  } else {
    <p class="standing" role="status">
      <Icon name={icons.circle_check}/>
      if state.club.is_planned {
        "Everyone has a seat. Pin the cars that are settled, and copy their messages."
      } else {
        "Everyone still has a seat. Things have changed, so a replan may do better."
      }
    </p>
  }
}

view Absentees(label: Str, names: [Text]) {
  if names.is_empty() { return }
  <p class="absentees"><strong>"{label}:"</strong>" {words.list(names)}"</p>
}

// These are the people whom a change could otherwise leave waiting at the curb.
view Reminders() {
  for fan in state.club.fans.filter(it => not it.is_coming() and it.heads() > 1) {
    <p class="reminder">
      "{fan.name} isn't coming, so there's no seat for {words.children(fan)}."
      " "
      <button
        class="link"
        aria-label="Choose another adult for {words.children(fan)}"
        on.click={editing.edit_fan(fan.id)}
      >
        "Choose another adult"
      </button>
    </p>
  }
  for stale in copied.stale(state.summary.cars.map(car => car.id)) {
    <p class="reminder">
      "You copied a message for {stale.title}, which is no longer going."
      " "
      <button
        class="link"
        aria-label="I've told everyone in {stale.title}"
        on.click={copied.forget(stale.driver)}
      >
        "I've told them"
      </button>
    </p>
  }
}

view FirstSteps() {
  <section class="card stack">
    <h2>"Start with your supporters"</h2>
    <ol>
      <li>"Press Match details, and say where you're going and when."</li>
      <li>"Drag the road out of town to the side of the map where you'll leave."</li>
      <li>"Press Add supporters, and click the map where each adult lives."</li>
      <li>"Press Plan cars."</li>
    </ol>
  </section>
}

// The reasons wait until a replan has had its try, since that usually makes them untrue.
view Waiting() {
  live count = state.summary.people_coming - state.summary.people_seated

  <section id="waiting" class="waiting" role="status" aria-label="Waiting for a ride">
    <h2>"{@count.with_noun("person needs", "people need")} a ride"</h2>
    if not state.summary.cars.is_empty() {
      <div class="offer">
        <button class="primary" on.click={editing.open(:cover)}>"Cover"</button>
        <span>"Looks for seats with the fewest people to tell, and shows you first."</span>
        <p>"Replan looks for seats too, but may change any car that isn't pinned."</p>
      </div>
    }
    if not state.club.is_planned {
      <p>
        if state.summary.cars.is_empty() { "Press Plan cars to look for seats. " }
        "Nobody is given one leg without the other."
      </p>
    }
    <ul class.explained={state.club.is_planned}>
      for fan in state.summary.waiting {
        <li>
          <button
            class="small"
            aria-label="Find seats for {fan.name}"
            on.click={editing.open(:seats(fan))}
          >
            {words.party(fan)}
          </button>
          if state.club.is_planned {
            " " <span>{advice.why_waiting(state.club, state.plan, fan)}</span>
          }
        </li>
      }
    </ul>
  </section>
}
