// The dialog for moving a passenger by hand. It only offers the cars that keep the rules.
import widgets/dialog
import ../editing
import ../rules/advice
import ../rules/fan { Fan, FanId, Leg }
import ../rules/plan { Booking, Plan }
import ../rules/words
import ../state
import ./stale_notice { StaleNotice }

pub view SeatEditor(fan: Fan) {
  var out = state.plan.booking_of(fan.id).out.map(id => Int(id))
  var home = state.plan.booking_of(fan.id).home.map(id => Int(id))
  var problem: Text? = none
  live others = state.club.plan_without(fan.id)
  live booking = Booking {
    fan: fan.id,
    out: @out.map(id => FanId(id)),
    home: @home.map(id => FanId(id)),
  }

  fn book(chosen: Booking) {
    editing.save(club => club.reseat(chosen)) catch misfit {
      @problem = "That won't work: {advice.misfit_text(misfit)}."
    }
  }

  fn save() {
    if Leg.all.first_where(leg => fan.wants(leg) and @booking.driver(leg) is none) is some(leg) {
      @problem = "Choose a car for the trip {leg.name} too, or change their details to one way."
    } else {
      book(@booking)
    }
  }

  fn unseat() { editing.save(club => club.unseat(fan.id)) }

  <dialog.Dialog class="editor" aria-label="Seats for {fan.name}" on.close={editing.close()}>
    <form on.submit={save()} on.input={@problem = none}>
      <h2>"Seats for {words.party(fan)}"</h2>
      if fan.wants(:out) {
        <CarChoice fan={fan} leg={:out} others={@others} driver={edit @out}/>
      }
      if fan.wants(:home) {
        <CarChoice fan={fan} leg={:home} others={@others} driver={edit @home}/>
      }
      <small class="muted">
        "To swap two people in full cars, free one's seats first. Pin a car afterward, or a replan may change it."
      </small>
      <div class="row">
        <button type="button" class="small" on.click={editing.edit_fan(fan.id)}>
          "Edit their details"
        </button>
        if state.plan.is_seated(fan.id) {
          <button type="button" class="small" on.click={unseat()}>"Free their seats"</button>
        }
        if fan.offered_car() is not none {
          <button
            type="button"
            class="small"
            on.click={book(Booking { fan: fan.id, out: fan.id, home: fan.id })}
          >
            "Have them drive"
          </button>
        }
      </div>
      <div class="ending">
        <StaleNotice/>
        if @problem is some(text) { <p class="alert danger" role="alert">{text}</p> }
        <footer>
          <button type="button" on.click={editing.close()}>"Cancel"</button>
          <button class="primary">"Save"</button>
        </footer>
      </div>
    </form>
  </dialog.Dialog>
}

view CarChoice(fan: Fan, leg: Leg, others: Plan, edit driver: Int?) {
  live cars = others.cars.filter(car => car.driver.wants(leg)).sorted_by(car => car.driver.name)

  <label>
    "Car {leg.name}"
    <select value={edit @driver}>
      <option value="">"Choose a car"</option>
      for car in @cars key car.driver.id {
        misfit = advice.misfit_in(car, leg, fan)
        <option value="{Int(car.driver.id)}" disabled={misfit is not none}>
          match misfit {
            some(reason) => "{car.driver.name}'s car ({advice.misfit_text(reason)})"
            none => "{car.driver.name}'s car"
          }
        </option>
      }
    </select>
  </label>
}
