// One car: who's in it each way, the fuel, and its message.
import icons { Icon }
import widgets/menus
import ../copied
import ../editing
import ../rules/clock
import ../rules/fan { Fan, Leg }
import ../rules/message
import ../rules/ride { Ride, Stop }
import ../rules/summary { CarSummary }
import ../rules/words
import ../state
import ./colors { car_color }
import ./copying { CopyBox, copy_text }

pub view CarCard(car: CarSummary) {
  live driver = car.pool.driver

  <article
    class="car"
    class.pinned={car.note.is_pinned}
    aria-label="{@driver.name}'s car"
    style.--car={car_color(car.note.number)}
    on.pointerenter={state.set_spotlight(car.id)}
    on.pointerleave={state.set_spotlight(none)}
  >
    <header>
      <span class="plate">"{car.note.number}"</span>
      <hgroup>
        <h2>"{@driver.name}'s car"</h2>
        <p>"{@driver.drives.with_noun("drive", "drives")} this season"</p>
      </hgroup>
      <PinButton car={car}/>
      <CancelMenu driver={@driver}/>
    </header>
    <div class="legs">
      for leg in Leg.all {
        <section data-leg={leg.name}>
          match car.pool.ride(leg) {
            some(ride) => <Timetable ride={ride}/>
            none => {
              <h3>{leg.label}</h3>
              <p class="muted">"{@driver.name} isn't making this trip."</p>
            }
          }
        </section>
      }
    </div>
    <footer>
      <Fuel car={car}/>
      <MessageButtons car={car}/>
    </footer>
  </article>
}

view PinButton(car: CarSummary) {
  <button
    class="small pin"
    aria-label="Pin {car.pool.driver.name}'s car"
    aria-pressed={car.note.is_pinned}
    data-tip="A replan leaves a pinned car as it is"
    on.click={state.change(club => club.set_pinned(car.id, not car.note.is_pinned))}
  >
    <Icon name={icons.pin}/>
    if car.note.is_pinned { "Pinned" } else { "Pin" }
  </button>
}

view CancelMenu(driver: Fan) {
  fn cancel(change: fn(edit Fan)) {
    state.change(club => club.change_fan(driver.id, change))
    Window.focus("replan")
    state.point_out_waiting()
  }

  <menus.Menu class="small ghost" aria-label="{driver.name} cancels">
    view label() { "Cancels…" }
    <menus.MenuItem on.click={cancel(fan => fan.withdraw_car())}>
      "Can't drive, but needs a ride"
    </menus.MenuItem>
    <menus.MenuItem on.click={cancel(fan => fan.travel = :absent)}>
      "Isn't coming at all"
    </menus.MenuItem>
  </menus.Menu>
}

view Timetable(ride: Ride) {
  <div class="leg-title">
    <h3>{ride.leg.label}</h3>
    <Seats ride={ride}/>
    <small class="detour">"{words.km(ride.detour_meters)} detour"</small>
  </div>
  <ol>
    if ride.leg == :home {
      <GroundRow minute={ride.at_ground} label="Leave the ground"/>
    }
    for stop in ride.stops() key stop.fan.id { <StopRow ride={ride} stop={stop}/> }
    if ride.leg == :out {
      <GroundRow minute={ride.at_ground} label="Reach the ground"/>
    }
  </ol>
  for fan in state.club.kept_for(state.plan, ride.driver().id, ride.leg) {
    <p class="kept">"Keeping a place for {words.party(fan)}"</p>
  }
}

view Seats(ride: Ride) {
  <span class="seats" role="img" aria-label="{ride.heads()} of {ride.seats()} seats taken">
    for seat in 0..ride.seats() { <span class.taken={seat < ride.heads()}></span> }
  </span>
}

view GroundRow(minute: Int, label: Str) {
  <li class="ground"><time>{clock.text(minute)}</time>" "<span>{label}</span></li>
}

view StopRow(ride: Ride, stop: Stop) {
  <li class.driving={stop.is_driver}>
    <time>{clock.text(stop.minute)}</time>
    " "
    <span>
      if stop.is_driver {
        {words.party(stop.fan)}
      } else {
        <button
          class="plain passenger"
          aria-label="Move {stop.fan.name}'s seat {ride.leg.name}"
          on.click={editing.open(:seats(stop.fan))}
        >
          {words.party(stop.fan)}
        </button>
      }
      if message.other_leg(state.plan, ride, stop.fan) is some(note) { " " <small>{note}</small> }
    </span>
  </li>
}

view Fuel(car: CarSummary) {
  live currency = state.club.currency

  <details>
    <summary>
      "Fuel " <strong>{@currency.text(car.bill.cents)}</strong> " for {words.km(car.pool.meters())}"
    </summary>
    <ul class="shares">
      for share in car.bill.shares key share.fan.id {
        <li>
          <span>"{share.fan.name} " <small>{share.seats.with_noun("seat", "seats")}</small></span>
          " "
          <span class="number">{@currency.text(share.cents)}</span>
        </li>
      }
    </ul>
    <small class="muted">
      match state.club.rounding.step {
        some(step) => "Fuel shares rounded to {@currency.text(step)}."
        none => "Each seat on each trip costs the same."
      }
    </small>
  </details>
}

view MessageButtons(car: CarSummary) {
  var is_reading = false
  live text = message.for_car(state.club, state.plan, car.pool)
  live status = copied.status(car.id, @text)

  action copy_message() {
    skip if running

    (driver, shown) = (car.id, copy @text)
    if await copy_text(:message, shown, "Copied the message for {car.pool.driver.name}'s car.") {
      copied.record(driver, shown)
    } else {
      @is_reading = true
    }
  }

  <div class="copy">
    match @status {
      :not_copied => {}
      :copied => <span class="badge success">"Copied"</span>
      :changed => <span class="badge warning">"Changed since copied"</span>
    }
    <button
      class="small ghost"
      aria-label="Read message for {car.pool.driver.name}'s car"
      on.click={@is_reading = true}
    >
      "Read"
    </button>
    <button
      class="small"
      aria-label="Copy message for {car.pool.driver.name}'s car"
      on.click={copy_message()}
    >
      <Icon name={icons.clipboard_copy}/>
      "Copy message"
    </button>
  </div>
  if @is_reading {
    <CopyBox
      kind={:message}
      text={@text}
      on.close={@is_reading = false}
      on.copy_all={copied.record(car.id, @text)}
    >
      <h2>"Message for {car.pool.driver.name}'s car"</h2>
    </CopyBox>
  }
}
