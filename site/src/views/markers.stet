// The things that stand on the map.
import ../rules/fan { Fan }
import ../rules/sketch { Place }
import ../state
import ./colors { car_color }
import ./pieces { Movable }

pub view HomeMarker(fan: Fan) {
  live car = state.summary.cars.first_where(it => it.pool.carries(state.leg, fan.id))
  live stop = @car?.pool.ride(state.leg)?.stop_number(fan.id)

  <Movable
    piece={:home(fan.id)}
    spot={fan.home}
    label="{fan.name}'s home"
    class="marker home"
    class.dimmed={state.spotlight is some(driver) and driver != @car?.id}
    style.color={@car.map(it => car_color(it.note.number))}
    on.pointerenter={state.set_spotlight(@car?.id)}
    on.pointerleave={state.set_spotlight(none)}
  >
    <circle class="reach" r="24"/>
    if @car is some(car) and car.id == fan.id {
      <rect class="driver" x="-17" y="-15" width="34" height="30" rx="8"/>
      <text class="symbol on-color">"{car.note.number}"</text>
    } else if @stop is some(number) {
      <circle class="rider" r="12"/>
      <text class="symbol">"{number}"</text>
    } else if fan.wants(state.leg) {
      <circle class="waiting" r="15"/>
      <text class="symbol">"!"</text>
    } else {
      <circle class="away" r="9"/>
    }
    <text class="name" y={if fan.home.y > sketch.height - 40 { -22 } else { 32 }}>
      if fan.heads() > 1 { "{fan.name} +{fan.heads() - 1}" } else { "{fan.name}" }
    </text>
  </Movable>
}

pub view PlaceName(at: Int, place: Place) {
  <Movable piece={:place(at)} spot={place.spot} label={place.name}>
    <text class="place">{place.name}</text>
  </Movable>
}

// The road runs off toward the nearer side of the sheet, and its sign keeps clear of the edges.
pub view RoadOut() {
  live fixture = state.club.fixture
  live spot = pieces.drawn_at(:road_out, @fixture.road_out)
  live run = if @spot.x > sketch.width / 2 { sketch.width } else { -sketch.width }
  live sign_x = @spot.x.clamp(115, sketch.width - 115) - @spot.x
  live sign_y = if @spot.y < 100 { 56 } else { -56 }

  <g transform="translate({@spot.x} {@spot.y})">
    <line class="road" x2={@run}/>
    <line class="road-line" x2={@run}/>
  </g>
  <Movable piece={:road_out} spot={@fixture.road_out} label="The road out of town">
    <line class="post" y2={@sign_y}/>
    <circle class="junction" r="14"/>
    <g class="sign" transform="translate({@sign_x} {@sign_y})">
      <rect x="-105" y="-28" width="210" height="56" rx="8"/>
      <text y="-4">{shortened(@fixture.ground_name())}</text>
      <text y="17" class="distance">
        if @run > 0 { "{@fixture.road_km} km →" } else { "← {@fixture.road_km} km" }
      </text>
    </g>
  </Movable>
}

fn shortened(name: Str) -> Text {
  if name.char_count() <= 20 { name } else { "{name.first_bytes(18).trim()}…" }
}
