// How full a partition is over time, where it overflows, and when its observations arrive.
import ../rules/activity { Activity }
import ../rules/recorder { Instrument }
import ../rules/timing { plan_minutes }
import ../words
import ../workspace
import ./shapes
import ./track { Band, Chart, percent }
import ./zoom

// About how much of the timeline a loss's label covers, before any zoom.
const label_minutes = 480

pub view Fill(instrument: Instrument) {
  live observations = workspace.plan.activities
    .filter(it => it.lane == :instrument(instrument))
    .sorted_by(it => it.span.start)

  history = workspace.forecast.history(instrument)

  <Chart height={history.capacity}>
    <line class="limit" x1="0" x2={plan_minutes} y1={history.capacity} y2={history.capacity}/>
    for position, observation in @observations {
      <polygon
        class="layer"
        class.odd={position % 2 == 1}
        class.selected={workspace.is_selected(observation)}
        points={shapes.layer(history, observation.span)}
      />
    }
  </Chart>
  <WhatIf instrument={instrument}/>
  <Losses instrument={instrument}/>
  for observation in @observations { <Arrival observation={observation}/> }
}

view Losses(instrument: Instrument) {
  live overflows = workspace.overflows.filter(it => it.instrument == instrument)

  for i, overflow in @overflows key i { <Band span={overflow.span} class="overflow"/> }
  for i, label in shapes.loss_labels(@overflows, label_minutes / zoom.scale) key i {
    <span class="loss" style.--left="{percent(label.minute)}%">
      "{words.megabits(label.lost)} lost"
    </span>
  }
}

// The partition's level if the selected pass were canceled or restored, and where it would lose
// more.
view WhatIf(instrument: Instrument) {
  alternative = workspace.alternative else return
  actual = workspace.forecast.history(instrument)
  other = alternative.history(instrument)

  <Chart height={other.capacity}><polyline class="what-if" points={shapes.level(other)}/></Chart>
  for i, span in other.losses_beyond(actual) key i {
    <Band span={span} class="threat"/>
  }
}

view Arrival(observation: Activity) {
  arrival = workspace.forecast.arrival(observation) else return

  <span
    class="arrival"
    class.selected={workspace.is_selected(observation)}
    style.left="{percent(arrival)}%"
    data-tip="{observation.name} reaches Earth on {words.moment(arrival)}"
  ></span>
}
