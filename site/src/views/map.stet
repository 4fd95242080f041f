// The sketch map, with everyone's home and each car's route.
import icons { Icon }
import extra/zoomable { Zoomable }
import ../editing
import ../rules/fan { Fan, Leg }
import ../rules/sketch { Spot }
import ../rules/summary { CarSummary }
import ../state
import ./colors { car_color }
import ./markers { HomeMarker, PlaceName, RoadOut }
import ./pieces
import ./rehearsal

pub view MapPanel() {
  <section class="map-panel" aria-label="Map">
    <div class="row toolbar">
      if editing.is_placing { <PlacingHint/> } else { <MapChoices/> }
      <button
        aria-label={if editing.is_placing { "Done" } else { "Add supporters" }}
        on.click={editing.set_placing(not editing.is_placing)}
      >
        if editing.is_placing {
          "Done"
        } else {
          <Icon name={icons.user_plus}/> <span>
            "Add" <span class="wide-only">" supporters"</span>
          </span>
        }
      </button>
    </div>
    <Zoomable label="Sketch map" most={4.0}><Sheet/></Zoomable>
    <rehearsal.Controls/>
    <Legend/>
  </section>
}

view MapChoices() {
  <div class="segmented" role="group" aria-label="Leg on the map">
    for leg in Leg.all {
      <button aria-pressed={state.leg == leg} on.click={state.show_leg(leg)}>
        "Trip {leg.name}"
      </button>
    }
  </div>
  <button class="ghost end" aria-label="Name a place" on.click={editing.open(:place(none))}>
    <Icon name={icons.signpost}/>
    <span class="wide-only">"Name a place"</span>
  </button>
}

view PlacingHint() {
  <p class="hint" role="status">"Click the map where they live."</p>
  <button class="ghost" on.click={editing.add_fan(sketch.middle)}>"Use the middle"</button>
}

view Sheet() {
  <svg
    id="sheet"
    viewBox="0 0 {sketch.width} {sketch.height}"
    role="group"
    aria-label="Homes and routes"
  >
    <Paper/>
    if editing.is_placing { <PlacingSheet/> }
    for car in state.summary.cars { <Route car={car}/> }
    for at, place in state.club.places key at { <PlaceName at={at} place={place}/> }
    <RoadOut/>
    for fan in state.club.fans {
      <HomeMarker fan={fan}/>
    }
    <rehearsal.MovingCars/>
  </svg>
}

// A click's own position is rounded to a pixel, so the home goes where the press was.
view PlacingSheet() {
  var pressed = sketch.middle

  <rect
    class="placing"
    role="presentation"
    width={sketch.width}
    height={sketch.height}
    on.pointerdown={
      event.stop_propagation()
      @pressed = Spot.within(event.x / event.width, event.y / event.height)
    }
    on.click={editing.add_fan(@pressed)}
  />
}

// The shading round the homes runs together into villages, so any club's map looks like a place.
view Paper() {
  live map_km = state.club.fixture.map_km
  live bar_km = if @map_km < 10 {
    1
  } else if @map_km < 20 {
    2
  } else if @map_km < 50 {
    5
  } else {
    20
  }

  <rect class="paper" width={sketch.width} height={sketch.height}/>
  for x in 50..sketch.width by 50 {
    <line class="grid" x1={x} x2={x} y1="0" y2={sketch.height}/>
  }
  for y in 50..sketch.height by 50 {
    <line class="grid" x1="0" x2={sketch.width} y1={y} y2={y}/>
  }
  for fan in state.club.fans {
    <circle class="fields" cx={fan.home.x} cy={fan.home.y + 6} r="84"/>
  }
  for fan in state.club.fans {
    <circle class="village" cx={fan.home.x} cy={fan.home.y + 6} r="52"/>
  }
  <g class="scale" transform="translate(250 678)">
    <path d="M 0 -7 V 0 H {@bar_km * sketch.width / @map_km} V -7"/>
    <text x="8" y="-7">"{@bar_km} km"</text>
  </g>
}

fn points(spots: [Spot]) -> Text { spots.map(spot => "{spot.x},{spot.y}").join(" ") }

// Every car ends up on the same road, so the last hop is drawn faintly.
view Route(car: CarSummary) {
  homes = car.pool.aboard(state.leg).map(fan => pieces.drawn_at(:home(fan.id), fan.home))
  last = homes.last() else return

  <g
    class="route"
    class.lit={state.spotlight == car.id}
    class.dimmed={state.spotlight is some(driver) and driver != car.id}
    style.color={car_color(car.note.number)}
  >
    <polyline
      class="last-hop"
      points={points([last, pieces.drawn_at(:road_out, state.club.fixture.road_out)])}
    />
    <polyline class="casing" points={points(homes)}/>
    <polyline class="stops" points={points(homes)}/>
  </g>
}

view Legend() {
  <ul class="legend" aria-label="Key">
    <li class="on-paper"><strong>"Trip {state.leg.name}"</strong></li>
    <li><span class="swatch driver"></span>"Driver"</li>
    <li><span class="swatch rider"></span>"Stop, in order"</li>
    <li><span class="swatch waiting"></span>"Needs a ride"</li>
    <li><span class="swatch away"></span>"Not on this trip"</li>
    <li class="on-screen">"Drag to move, click to edit"</li>
  </ul>
}
