// Plays the leg that's on the map, with a slider for the time of day.
import icons { Icon }
import ../rules/clock
import ../rules/journey
import ../rules/ride { Ride }
import ../state
import ./colors { car_color }

const minutes_a_second = 6.0

// There's nothing to watch while every car is at the ground or on the main road.
const idle_minutes_a_second = 40.0

var minutes_in = 0.0
var is_playing = false

live rides: List<Ride> = state.plan.cars.filter_map(car => car.ride(state.leg))
live span = journey.span(state.club.fixture, @rides) else (0, 0)
live length = F64(@span.1 - @span.0)
live minute = F64(@span.0) + @minutes_in

task rewind {
  restart on state.leg, @span

  (@minutes_in, @is_playing) = (0.0, false)
}

task play {
  run while @is_playing

  var last_frame = await Window.next_frame()
  while @minutes_in < @length {
    now = await Window.next_frame()

    // A hidden tab gets no frames, so the gap is limited.
    seconds = min(now - last_frame, 100.0) / 1000.0
    last_frame = now
    is_idle = @rides.all(ride => journey.position(state.club.fixture, ride, @minute) is none)
    speed = if is_idle { idle_minutes_a_second } else { minutes_a_second }
    @minutes_in = min(@minutes_in + speed * seconds, @length)
  }

  @is_playing = false
}

fn toggle() {
  if @minutes_in >= @length { @minutes_in = 0.0 }
  @is_playing = not @is_playing
}

pub view Controls() {
  live whole_minutes = @minutes_in.floor().to_int() else 0
  live reached = journey.people_reached(@rides, @minute)
  live time = clock.text(@span.0 + @whole_minutes)

  if @rides.is_empty() { return }
  <div class="rehearsal">
    <button class="small" on.click={toggle()}>
      if @is_playing {
        <Icon name={icons.pause}/> "Pause"
      } else {
        <Icon name={icons.play}/> "Play"
      }
    </button>
    <input
      type="range"
      aria-label="Time of day"
      aria-valuetext={@time}
      min="0"
      max={@span.1 - @span.0}
      value={@whole_minutes}
      on.input={(@minutes_in, @is_playing) = (F64(value), false)}
    />
    <p>
      <strong>{@time}</strong>
      " {@reached} of {@rides.sum(ride => ride.heads())} {if state.leg == :out { "aboard" } else { "home" }}"
    </p>
  </div>
}

pub view MovingCars() {
  for car in state.summary.cars {
    ride = car.pool.ride(state.leg) else continue
    at = journey.position(state.club.fixture, ride, @minute) else continue
    <g
      class="moving"
      transform="translate({at.x.to_fixed(1)} {at.y.to_fixed(1)})"
      style.color={car_color(car.note.number)}
    >
      <path d="M -24 8 V -3 L -16 -6 L -10 -18 H 10 L 16 -6 L 24 -3 V 8 Z"/>
      <circle cx="-13" cy="9" r="6"/>
      <circle cx="13" cy="9" r="6"/>
      <text y="1">"{car.note.number}"</text>
    </g>
  }
}
