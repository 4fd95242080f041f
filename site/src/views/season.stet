// How the driving has been shared out, and the step from one match to the next.
import fields
import icons { Icon }
import extra/data_table { column }
import widgets/dialog
import widgets/toasts
import ../editing
import ../rules/carpool { Carpool }
import ../rules/club { MatchId }
import ../rules/fan { Fan }
import ../rules/words
import ../state

// More drives than this are shown only as a number.
const most_marks = 8

data Row { id: Int, name: Text, drives: Int, today: Text, gives_a_lift: Bool }
Row is fields.Fields

fn row_of(fan: Fan) -> Row {
  car: read Carpool? = state.plan.cars.first_where(it => it.driver.id == fan.id)
  gives_a_lift = car?.gives_a_lift() else false
  today = if gives_a_lift {
    "Driving"
  } else if car is not none {
    "Driving, with no passengers"
  } else if not fan.is_coming() {
    fan.travel.label
  } else if fan.offered_car() is none {
    "Can't drive"
  } else {
    "Resting"
  }

  Row { id: Int(fan.id), name: fan.name, drives: fan.drives, today, gives_a_lift }
}

pub view SeasonPanel() {
  live rows = state.club.fans.filter(fan => fan.car is not none).map(fan => row_of(fan))
  live columns = [
    column("name", "Driver"),
    column("drives", "Drives so far"),
    column("today", "This match", cell_class: "wrap"),
  ]
  live table = data_table.table(@rows, row => "{row.id}", @columns, default_sort: "drives")

  <div class="stack">
    <section class="card stack">
      <div class="row">
        <h2>"Whose turn is it?"</h2>
        <button class="end" disabled={state.plan.cars.is_empty()} on.click={await finish_match()}>
          <Icon name={icons.flag}/>"Finish this match"
        </button>
      </div>
      <p class="muted">
        "The planner calls first on those who have driven least, as far as seats, times and detours allow. A yellow square is this match's drive."
      </p>
      <data_table.Table
        table={@table}
        label="Drives this season"
        cards={false}
        empty="Nobody has a car yet."
      >
        view cell(row, field) {
          if field == "drives" { <Tally row={row}/> } else { "{@table.cell_text(row, field)}" }
        }
      </data_table.Table>
      if @table.page_count > 1 { <data_table.Footer table={@table}/> }
    </section>
    <PastMatches/>
  </div>
}

view Tally(row: Row) {
  <span class="tally">
    <span class="count">"{row.drives}"</span>
    for _ in 0..min(row.drives, most_marks) { <i></i> }
    if row.gives_a_lift { <i class="today"></i> }
  </span>
}

view PastMatches() {
  <section class="card stack">
    <div class="row">
      <h2>"Matches played"</h2>
      <button class="ghost end" on.click={await start_season()}>"Start a new season"</button>
    </div>
    if state.club.past.is_empty() {
      <p class="muted">
        "Once everyone is home, finish the match to count its drives and plan the next."
      </p>
    }
    <ul class="list">
      for at, played in state.club.past key at {
        <li>
          <div>
            {played.title} " "
            <small>
              "Driven by {if played.drivers.is_empty() { "nobody with passengers" } else { words.list(played.drivers) }}"
            </small>
          </div>
        </li>
      }
    </ul>
  </section>
}

fn finish_match() {
  asked_about = state.club.match_id
  detail = "Each driver who gave a lift gets one more drive, and the cars are cleared. Every car is on offer again, and everyone who isn't away until further notice is marked as coming both ways, with all their children."
  if not await dialog.confirm("Finish this match?", detail: detail, accept: "Count the drives") {
    return
  }

  if state.club.match_id != asked_about {
    toasts.show("Another tab has moved on to a different match, so nothing was counted.")
    return
  }

  next = MatchId(state.new_id())
  state.change(club => club.finish_match(next))
  editing.open(:match_details)
}

fn start_season() {
  detail = "Everyone's drives go back to 0, and the matches played are forgotten."
  if await dialog.confirm(
    "Start a new season?",
    detail: detail,
    accept: "Reset the drives",
    is_destructive: true,
  ) {
    state.change(club => club.start_season())
  }
}
