import fields
import extra/data_table { column }
import ../rules/activity { Activity }
import ../rules/events
import ../rules/forecast { Forecast }
import ../rules/outcome
import ../words
import ../workspace

data Row {
  id: Int,
  name: Text,
  station: Text,
  start: Int,
  is_canceled: Bool,
  received: Int,
  undelivered: Int,
  cost_text: Text,
  delay: Int,
}

pub Row is fields.Fields

fn Row.new(forecast: Forecast, pass: Activity) -> Row {
  cost = outcome.cost_of(pass, forecast, outcome.alternative(forecast, pass))
  Row {
    id: pass.id,
    name: pass.name,
    station: pass.lane.label(),
    start: pass.span.start,
    is_canceled: pass.is_canceled,
    received: events.reception(forecast, pass).received,
    undelivered: cost.lost + cost.left_aboard,
    cost_text: words.cost(cost),
    delay: cost.setbacks.map(it => it.delay()).max() else 0,
  }
}

pub view Passes() {
  // Each row needs a forecast of its own, so these wait until a drag is over.
  live forecast = Forecast(workspace.settled)
  live rows = @forecast.plan.passes().map(it => Row(@forecast, it))
  live columns = [
    column("name", "Pass"),
    column("station", "Ground station"),
    column("start", "Starts"),
    column("received", "Receives"),
    column("undelivered", "Cost of canceling"),
    column("delay", "Longest delay if canceled"),
  ]
  live table = data_table.table(@rows, row => "{row.id}", @columns, default_sort: "start")

  <data_table.Table
    table={@table}
    label="Passes"
    empty="There are no passes. Double-click a station's lane to add one."
  >
    view cell(row, field) {
      match field {
        "name" => <button class="link" on.click={workspace.point_out(row.id)}>{row.name}</button>
        "station" => "{row.station}"
        "start" => "{words.moment(row.start)}"
        "received" => if row.is_canceled { "Canceled" } else { {words.megabits(row.received)} }
        "undelivered" => <b>{row.cost_text}</b>
        else => if row.delay > 0 { {words.duration(row.delay)} } else { "–" }
      }
    }
  </data_table.Table>
  if @table.page_count > 1 { <data_table.Footer table={@table}/> }
}
