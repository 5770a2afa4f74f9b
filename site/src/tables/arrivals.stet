import fields
import extra/data_table { column }
import ../rules/activity { Activity }
import ../rules/deadlines { Standing }
import ../rules/forecast { Forecast }
import ../rules/outcome { Outcome }
import ../selection
import ../words
import ../workspace

data Row {
  id: Int,
  name: Text,
  instrument: Text,
  start: Int,
  recorded: Int,
  lost: Int,
  stored: Int,
  arrival: Int?,
  arrival_text: Text,
  needed_by: Int?,
  standing_text: Text?,
  is_met: Bool,
}

pub Row is fields.Fields

fn Row.new(forecast: Forecast, observation: Activity) -> Row {
  ending = Outcome(forecast, observation)
  judged = Standing.of(observation, ending)
  Row {
    id: observation.id,
    name: observation.name,
    instrument: observation.lane.label(),
    start: observation.span.start,
    recorded: ending.ledger.recorded(),
    lost: ending.ledger.lost,
    stored: ending.ledger.stored,
    arrival: ending.arrival.map(it => Int(it)),
    arrival_text: words.arrival(ending),
    needed_by: observation.needed_by.map(it => Int(it)),
    standing_text: judged.map(words.standing),
    is_met: judged is some(:met(_)),
  }
}

pub view Arrivals() {
  live rows = workspace.plan.observations().map(it => Row(workspace.forecast, it))
  live has_deadlines = @rows.any(it => it.needed_by is not none)
  live columns = [
    column("name", "Observation", cell_class: "name"),
    column("instrument", "Instrument"),
    column("start", "Starts"),
    column("recorded", "Recorded"),
    column("lost", "Lost"),
    column("stored", "Left aboard"),
    column("arrival", "Reaches Earth"),
    column("needed_by", "Needed by", hidden: not @has_deadlines, cell_class: "wordy"),
  ]
  live table = data_table.table(@rows, row => "{row.id}", @columns, default_sort: "start")

  <data_table.Table
    table={@table}
    label="Observations"
    class={if @has_deadlines { "crowded" } else { "" }}
    empty="There are no observations. Double-click an instrument's lane to add one."
  >
    view cell(row, field) {
      match field {
        "name" => <button class="link" on.click={selection.point_out(row.id)}>{row.name}</button>
        "instrument" => "{row.instrument}"
        "start" => "{words.moment(row.start)}"
        "recorded" => "{words.megabits(row.recorded)}"
        "lost" => <span class={if row.lost > 0 { "bad" } else { "muted" }}>
          {words.megabits(row.lost)}
        </span>
        "stored" => <span class.muted={row.stored == 0}>{words.megabits(row.stored)}</span>
        "arrival" => <b>{row.arrival_text}</b>
        "needed_by" => <Deadline row={row}/>
        else => return  // Every column is named above.
      }
    }
  </data_table.Table>
  <data_table.Footer table={@table}/>
}

view Deadline(row: Row) {
  deadline = row.needed_by else return

  <div>
    <div class="moment">{words.moment(deadline)}</div>
    if row.standing_text is some(text) {
      <b class={if row.is_met { "good" } else { "bad" }}>
        {text}
      </b>
    }
  </div>
}
