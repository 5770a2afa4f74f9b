// How full a partition is over time, where it overflows, and when its observations arrive and are
// needed.
import ../rules/activity { Activity }
import ../rules/deadlines
import ../rules/recorder { Instrument }
import ../rules/timing { plan_minutes }
import ../selection
import ../words
import ../workspace
import ./shapes
import ./track { Band, Chart, percent }
import ./zoom

// These are in rems, and follow timeline.css and fill.css. The characters are those of a wide font.
const narrowest_strip = 44.0
const widest_heading = 7.75
const label_character = 0.42
const label_margins = 0.85

pub view Fill(instrument: Instrument) {
  live observations = workspace.plan.activities
    .filter(it => it.lane == :instrument(instrument))
    .sorted_by(it => it.span.start)

  history = workspace.forecast.history(instrument)

  <Chart height={history.capacity}>
    <line class="limit" x1="0" x2={plan_minutes} y1={history.capacity} y2={history.capacity}/>
    for position, observation in @observations {
      <polygon
        class="layer"
        class.odd={position % 2 == 1}
        class.selected={selection.is_selected(observation)}
        points={shapes.layer(history, observation.span)}
      />
    }
  </Chart>
  <WhatIf instrument={instrument}/>
  <Losses instrument={instrument}/>
  for observation in @observations { <Deadline observation={observation}/> }
  for observation in @observations { <Arrival observation={observation}/> }
}

view Losses(instrument: Instrument) {
  live overflows = workspace.overflows.filter(it => it.instrument == instrument)

  // No label is longer than the one that would give the lane's whole loss.
  rems = F64(loss_text(@overflows.sum(it => it.lost)).size) * label_character + label_margins

  for i, overflow in @overflows key i { <Band span={overflow.span} class="overflow"/> }
  for i, label in shapes.loss_labels(@overflows, most_minutes_in(rems, zoom.scale)) key i {
    <span class="loss" style.--left="{percent(label.minute)}%" style.--room="{rems}rem">
      {loss_text(label.lost)}
    </span>
  }
}

fn loss_text(lost: Int) -> Text { "{words.megabits(lost)} lost" }

// Returns how much of the plan this width covers where the timeline is narrowest.
fn most_minutes_in(rems: F64, scale: Int) -> Int {
  track = narrowest_strip * F64(scale) - widest_heading
  (rems / track * F64(plan_minutes)).ceil().to_int() else panic("the track has a width")
}

// The partition's level if the selected pass were canceled or restored, and where it would lose
// more.
view WhatIf(instrument: Instrument) {
  alternative = selection.alternative else return
  actual = workspace.forecast.history(instrument)
  other = alternative.history(instrument)

  <Chart height={other.capacity}><polyline class="what-if" points={shapes.level(other)}/></Chart>
  for i, span in other.losses_beyond(actual) key i {
    <Band span={span} class="threat"/>
  }
}

view Arrival(observation: Activity) {
  arrival = workspace.forecast.arrival(observation) else return

  <span
    class="arrival"
    class.selected={selection.is_selected(observation)}
    style.left="{percent(arrival)}%"
    data-tip="{observation.name} reaches Earth on {words.moment(arrival)}"
  ></span>
}

view Deadline(observation: Activity) {
  deadline = observation.needed_by else return
  judged = deadlines.standing(workspace.forecast, observation)

  <span
    class="deadline"
    class.met={judged is some(:met(_))}
    class.unmet={judged is some(:late(_) | :missed)}
    class.selected={selection.is_selected(observation)}
    style.left="{percent(deadline)}%"
    data-tip="{observation.name} is needed by {words.moment(deadline)}"
  ></span>
}
