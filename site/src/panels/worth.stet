import ../rules/activity { Activity }
import ../rules/costs { Setback }
import ../rules/reception { Reception, reception }
import ../selection
import ../words
import ../workspace
import ./observation_line { ObservationLine }

// What a pass brings home, and what would happen without it.
pub view Worth(pass: Activity) {
  cost = selection.cost else return

  if not pass.is_canceled {
    <p class="muted" id="reception">{describe(reception(workspace.forecast, pass))}</p>
  }
  <h3 class="eyebrow ruled">
    if pass.is_canceled { "Canceling it has cost" } else { "Canceling it would cost" }
  </h3>
  <p class="headline">
    <strong class.bad={cost.lost > 0 or cost.deadlines_missed() > 0}>{words.cost(cost)}</strong>
    if not cost.setbacks.is_empty() {
      <small>
        "The dashed lines show the recorder {if pass.is_canceled { "with" } else { "without" }} it."
      </small>
    }
  </p>
  <ul class="lines" id="setbacks">
    for setback in cost.setbacks key setback.observation.id { <Line setback={setback}/> }
  </ul>
}

fn describe(heard: Reception) -> Text {
  if heard.possible == 0 {
    return "It receives nothing. It needs Mars above its horizon, the orbiter in view, and no other pass using the radio."
  }

  "It receives {heard.received.with_commas()} of a possible {words.megabits(heard.possible)}."
}

view Line(setback: Setback) {
  <ObservationLine observation={setback.observation}>
    <span class.bad={setback.lost() > 0 or setback.misses_deadline()}>
      {words.setback(setback)}
    </span>
  </ObservationLine>
}
