// How full a partition is over time, where it overflows, and when its observations arrive.
import ../rules/activity { Activity }
import ../rules/recorder { Instrument }
import ../rules/timing { plan_minutes }
import ../words
import ../workspace
import ./shapes
import ./track { Band, Chart, percent }

pub view Fill(instrument: Instrument) {
  live observations = workspace.plan.activities
    .filter(it => it.lane == :instrument(instrument))
    .sorted_by(it => it.span.start)

  history = workspace.forecast.history(instrument)

  <Chart height={history.capacity}>
    <line class="limit" x1="0" x2={plan_minutes} y1={history.capacity} y2={history.capacity}/>
    for position, observation in @observations {
      <polygon
        class="layer"
        class.odd={position % 2 == 1}
        class.selected={workspace.is_selected(observation)}
        points={shapes.layer(history, observation.span)}
      />
    }
  </Chart>
  for overflow in workspace.overflows if overflow.instrument == instrument key overflow.span.start {
    <Band span={overflow.span} class="overflow" class.late={percent(overflow.span.end) > 88.0}>
      <span>"{words.megabits(overflow.lost)} lost"</span>
    </Band>
  }
  for observation in @observations { <Arrival observation={observation}/> }
}

view Arrival(observation: Activity) {
  arrival = workspace.forecast.arrival(observation) else return

  <span
    class="arrival"
    style.left="{percent(arrival)}%"
    data-tip="{observation.name} reaches Earth on {words.moment(arrival)}"
  ></span>
}
