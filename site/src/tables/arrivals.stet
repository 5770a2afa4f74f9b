import fields
import extra/data_table { column }
import ../rules/activity { Activity }
import ../rules/forecast { Forecast }
import ../rules/outcome { Outcome }
import ../words
import ../workspace

data Row {
  id: Int,
  name: Text,
  instrument: Text,
  start: Int,
  recorded: Int,
  lost: Int,
  stored: Int,
  arrival: Int?,
  arrival_text: Text,
}

pub Row is fields.Fields

fn Row.new(forecast: Forecast, observation: Activity) -> Row {
  ending = Outcome(forecast, observation)
  Row {
    id: observation.id,
    name: observation.name,
    instrument: observation.lane.label(),
    start: observation.span.start,
    recorded: ending.ledger.recorded(),
    lost: ending.ledger.lost,
    stored: ending.ledger.stored,
    arrival: ending.arrival.map(it => Int(it)),
    arrival_text: words.arrival(ending),
  }
}

pub view Arrivals() {
  live rows = workspace.plan.observations().map(it => Row(workspace.forecast, it))
  live columns = [
    column("name", "Observation", cell_class: "name"),
    column("instrument", "Instrument"),
    column("start", "Starts"),
    column("recorded", "Recorded"),
    column("lost", "Lost"),
    column("stored", "Left aboard"),
    column("arrival", "Reaches Earth"),
  ]
  live table = data_table.table(@rows, row => "{row.id}", @columns, default_sort: "start")

  <data_table.Table
    table={@table}
    label="Observations"
    empty="There are no observations. Double-click an instrument's lane to add one."
  >
    view cell(row, field) {
      match field {
        "name" => <button class="link" on.click={workspace.point_out(row.id)}>{row.name}</button>
        "instrument" => "{row.instrument}"
        "start" => "{words.moment(row.start)}"
        "recorded" => "{words.megabits(row.recorded)}"
        "lost" => <span class={if row.lost > 0 { "bad" } else { "muted" }}>
          {words.megabits(row.lost)}
        </span>
        "stored" => <span class.muted={row.stored == 0}>{words.megabits(row.stored)}</span>
        else => <b>{row.arrival_text}</b>
      }
    }
  </data_table.Table>
  <data_table.Footer table={@table}/>
}
