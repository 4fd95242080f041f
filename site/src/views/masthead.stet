// The top of the page, with the match and the plan's totals.
import icons { Icon }
import ../editing
import ../rules/clock
import ../state

pub view Masthead() {
  live fixture = state.club.fixture

  <header class="masthead">
    <hgroup>
      <p class="club">
        <Icon name={icons.car_front}/>
        if state.club.name.is_empty() {
          "Away Match Carpools"
        } else {
          "{state.club.name} carpools"
        }
      </p>
      <h1>{@fixture.title()}</h1>
      <p class="times">
        "Arrive {clock.text(@fixture.arrival())} · Kick-off {clock.text(@fixture.kickoff)} · Full time {clock.text(@fixture.full_time())}"
      </p>
    </hgroup>
    <div class="row">
      <button on.click={editing.open(:match_details)}>
        <Icon name={icons.calendar_clock}/>"Match details"
      </button>
      <button on.click={editing.open(:club_settings)}><Icon name={icons.settings}/>"Club"</button>
    </div>
    <Scoreboard/>
  </header>
}

view Scoreboard() {
  live totals = state.summary

  <dl class="scoreboard">
    <div class.short={not @totals.waiting.is_empty()}>
      <dt>"Seated"</dt>
      <dd>"{@totals.people_seated}/{@totals.people_coming}"</dd>
    </div>
    <div><dt>"Cars"</dt><dd>"{@totals.cars.size}"</dd></div>
    <div><dt>"Km"</dt><dd>{((@totals.meters + 500) / 1000).with_commas()}</dd></div>
    <div><dt>"Fuel"</dt><dd>{state.club.currency.text(@totals.cents)}</dd></div>
  </dl>
}
