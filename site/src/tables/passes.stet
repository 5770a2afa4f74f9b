import fields
import extra/data_table { column }
import ../rules/activity { Activity }
import ../rules/costs { Cost }
import ../rules/forecast { Forecast }
import ../rules/reception { reception }
import ../saving
import ../selection
import ../words

data Row { id: Int, name: Text, station: Text, start: Int, is_canceled: Bool, received: Int }

pub Row is fields.Fields

fn Row.new(forecast: Forecast, pass: Activity) -> Row {
  Row {
    id: pass.id,
    name: pass.name,
    station: pass.lane.label(),
    start: pass.span.start,
    is_canceled: pass.is_canceled,
    received: reception(forecast, pass).received,
  }
}

fn Row.cost(self, forecast: Forecast) -> Cost? {
  pass = try forecast.plan.activity(@id)
  costs.cost_of(pass, forecast, costs.alternative(forecast, pass))
}

// Each cost needs a forecast of its own. So they wait until a drag is over, and are worked out only
// for the page of rows that's showing.
pub view Passes() {
  live forecast = Forecast(saving.settled)
  live rows = @forecast.plan.passes().map(it => Row(@forecast, it))
  live columns = [
    column("name", "Pass", cell_class: "name"),
    column("station", "Ground station"),
    column("start", "Starts"),
    column("received", "Receives"),
    column("cost", "Cost of canceling", numeric: true, cell_class: "wordy", has_data: false),
    column(
      "delay",
      "Longest delay if canceled",
      numeric: true,
      cell_class: "wordy",
      has_data: false,
    ),
  ]
  live table = data_table.table(@rows, row => "{row.id}", @columns, default_sort: "start")
  live shown_costs = Map.of(@table.page, row => (row.record.id, row.record.cost(@forecast)))

  <data_table.Table
    table={@table}
    label="Passes"
    empty="There are no passes. Double-click a station's lane to add one."
  >
    view cell(row, field) {
      some(some(cost)) = @shown_costs.get(row.id) else return
      match field {
        "name" => <button class="link" on.click={selection.point_out(row.id)}>{row.name}</button>
        "station" => "{row.station}"
        "start" => "{words.moment(row.start)}"
        "received" => if row.is_canceled { "Canceled" } else { {words.megabits(row.received)} }
        "cost" => <b>{words.cost(cost)}</b>
        "delay" => "{words.longest_delay(cost)}"
        else => return  // Every column is named above.
      }
    }
  </data_table.Table>
  <data_table.Footer table={@table}/>
}
