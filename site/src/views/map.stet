// The sketch map, with everyone's home and each car's route.
import icons { Icon }
import extra/zoomable { Zoomable }
import ../editing
import ../rules/fan { Fan, Leg }
import ../rules/sketch { Spot }
import ../rules/summary { CarSummary }
import ../state
import ./colors { car_color }
import ./markers { HomeMarker, PlaceName, RoadOut }

pub view MapPanel() {
  <section class="map-panel" aria-label="Map">
    <div class="row toolbar">
      <div class="segmented" role="group" aria-label="Leg on the map">
        for leg in Leg.all {
          <button aria-pressed={state.leg == leg} on.click={state.show_leg(leg)}>
            if leg == :out { "Trip out" } else { "Trip home" }
          </button>
        }
      </div>
      <button
        class="end"
        aria-pressed={editing.is_placing}
        on.click={editing.set_placing(not editing.is_placing)}
      >
        <Icon name={icons.user_plus}/>
        "Add supporters"
      </button>
    </div>
    <div class="frame">
      <Zoomable label="Sketch map" most={4.0}><Sheet/></Zoomable>
      if editing.is_placing { <PlacingHint/> }
    </div>
    <Legend/>
  </section>
}

view PlacingHint() {
  <div class="hint" role="status">
    "Click the map where they live"
    <button
      class="small"
      on.click={editing.add_fan(Spot { x: sketch.width / 2, y: sketch.height / 2 })}
    >
      "Use the middle"
    </button>
    <button class="small" on.click={editing.set_placing(false)}>"Done"</button>
  </div>
}

view Sheet() {
  <svg
    id="sheet"
    viewBox="0 0 {sketch.width} {sketch.height}"
    role="group"
    aria-label="Homes and routes"
    class.placing={editing.is_placing}
    on.pointerdown={if editing.is_placing { event.stop_propagation() }}
    on.click={
      if editing.is_placing {
        editing.add_fan(Spot.within(event.x / event.width, event.y / event.height))
      }
    }
  >
    <Paper/>
    for at, place in state.club.places key at { <PlaceName place={place}/> }
    for car in state.summary.cars { <Route car={car}/> }
    <RoadOut spot={state.club.fixture.road_out}/>
    for fan in state.club.fans {
      <HomeMarker
        fan={fan}
        spot={fan.home}
        role="button"
        tabindex="0"
        aria-label="{fan.name}'s home"
        on.pointerdown={event.stop_propagation()}
        on.click={
          event.stop_propagation()
          editing.edit_fan(fan.id)
        }
        on.keydown.enter.prevent={editing.edit_fan(fan.id)}
      />
    }
  </svg>
}

// The shading round the homes runs together into villages, so any club's map looks like a place.
view Paper() {
  live map_km = state.club.fixture.map_km
  live bar_km = if @map_km < 10 {
    1
  } else if @map_km < 20 {
    2
  } else if @map_km < 50 {
    5
  } else {
    20
  }

  <rect class="paper" width={sketch.width} height={sketch.height}/>
  for x in 50..sketch.width by 50 {
    <line class="grid" x1={x} x2={x} y1="0" y2={sketch.height}/>
  }
  for y in 50..sketch.height by 50 {
    <line class="grid" x1="0" x2={sketch.width} y1={y} y2={y}/>
  }
  for fan in state.club.fans {
    <circle class="fields" cx={fan.home.x} cy={fan.home.y + 6} r="84"/>
  }
  for fan in state.club.fans {
    <circle class="village" cx={fan.home.x} cy={fan.home.y + 6} r="52"/>
  }
  <g class="scale" transform="translate(250 678)">
    <path d="M 0 -7 V 0 H {@bar_km * sketch.width / @map_km} V -7"/>
    <text x="8" y="-7">"{@bar_km} km"</text>
  </g>
}

fn points(spots: [Spot]) -> Text { spots.map(spot => "{spot.x},{spot.y}").join(" ") }

// Every car ends up on the same road, so the last hop is drawn faintly.
view Route(car: CarSummary) {
  homes = car.pool.aboard(state.leg).map(fan => fan.home)
  last = homes.last() else return

  <g
    class="route"
    class.lit={state.spotlight == car.id}
    class.dimmed={state.spotlight is some(driver) and driver != car.id}
    style.color={car_color(car.note.number)}
  >
    <polyline class="last-hop" points={points([last, state.club.fixture.road_out])}/>
    <polyline class="casing" points={points(homes)}/>
    <polyline class="stops" points={points(homes)}/>
  </g>
}

view Legend() {
  <ul class="legend" aria-label="Key">
    <li><span class="swatch driver"></span>"Driver, with car number"</li>
    <li><span class="swatch rider"></span>"Passenger, with stop number"</li>
    <li><span class="swatch waiting"></span>"Needs a ride"</li>
    <li><span class="swatch away"></span>"Not on this trip"</li>
  </ul>
}
