// Everyone in the club, as a table.
import fields
import extra/data_table { column }
import ../editing
import ../rules/fan { Fan, FanId, Leg, Travel }
import ../rules/words
import ../state

data Row { id: Int, name: Text, details: Text, travel: Travel, leaving: Text, ride: Text }
Row is fields.Fields

fn row_of(fan: Fan) -> Row {
  Row {
    id: Int(fan.id),
    name: fan.name,
    details: details(fan),
    travel: fan.travel,
    leaving: if fan.wants(:home) { words.leaving_times(state.club.fixture, fan) } else { "" },
    ride: ride(fan),
  }
}

fn details(fan: Fan) -> Text {
  var parts = List<Text>()
  if fan.heads() > 1 { parts.push("with {words.children(fan)}") }
  if fan.car is some(car) {
    parts.push(if car.is_offered { "{car.seats}-seater" } else { "can't drive this time" })
  }

  parts.join(", ")
}

fn ride(fan: Fan) -> Text {
  if not fan.is_coming() { return "" }
  drivers = Leg.all.filter_map(leg => state.plan.car_with(leg, fan.id)?.driver)
  first = drivers.first() else return "Needs a ride"
  if first.id == fan.id { return "Driving" }
  if drivers.all(driver => driver.id == first.id) {
    first.name
  } else {
    "{first.name}, then {drivers[1].name}"
  }
}

pub view SupportersPanel() {
  live rows = state.club.fans.map(fan => row_of(fan))
  live columns = [
    column("name", "Name", also_shows: ["details"]),
    column("travel", "Trips", searchable: false),
    column("leaving", "Leaving", searchable: false),
    column("ride", "Ride"),
  ]
  live table = data_table.table(@rows, row => "{row.id}", @columns, default_sort: "name")

  <div class="card stack">
    <data_table.Search table={@table} label="Find a supporter"/>
    <data_table.Table
      table={@table}
      label="Supporters"
      empty="Nobody yet. Press Add supporters, above the map."
    >
      view cell(row, field) {
        match field {
          "name" => <NameCell row={row}/>
          "travel" => <TravelCell row={row}/>
          "ride" if row.ride == "Needs a ride" => <span class="badge warning">{row.ride}</span>
          else => "{@table.cell_text(row, field)}"
        }
      }
    </data_table.Table>
    <data_table.Footer table={@table}/>
  </div>
}

view NameCell(row: Row) {
  <button class="link" aria-label="Edit {row.name}" on.click={editing.edit_fan(FanId(row.id))}>
    {row.name}
  </button>
  if not row.details.is_empty() { " " <small>{row.details}</small> }
}

view TravelCell(row: Row) {
  fn choose(travel: Travel) {
    state.change(club => club.change_fan(FanId(row.id), fan => fan.travel = travel))
  }

  <select aria-label="Trips for {row.name}" value={row.travel} on.change={choose(value)}>
    for travel in Travel.all {
      // Beside the map, its full name would push the rides out of sight.
      <option value={travel.name}>
        if travel == :away { "Away" } else { {travel.label} }
      </option>
    }
  </select>
}
