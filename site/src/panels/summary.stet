import ../rules/ledger { Ledger }
import ../rules/timing { plan_minutes }
import ../words
import ../workspace
import ./ledger_bar { LedgerBar }

// How the whole plan ends.
pub view Summary() {
  total = workspace.forecast.total(plan_minutes)
  is_perfect = total.recorded() > 0 and total.delivered == total.recorded()

  <section class="panel" id="summary">
    <h2 class="eyebrow">"When the plan ends"</h2>
    <p class="verdict" class.bad={total.lost > 0} class.good={is_perfect} role="status">
      <strong>{verdict(total)}</strong>
      <small>"{words.megabits(total.recorded())} recorded"</small>
    </p>
    <LedgerBar ledger={total}/>
  </section>
}

fn verdict(total: Ledger) -> Text {
  if total.lost > 0 { return "{words.megabits(total.lost)} lost" }
  if total.stored > 0 { return "{words.megabits(total.stored)} left aboard" }
  if total.delivered > 0 { "It all gets home" } else { "No data yet" }
}

pub view Overflows() {
  <h3 class="eyebrow">"Overflows"</h3>
  if workspace.overflows.is_empty() { <p>"No partition overflows."</p> }
  <ul class="lines" id="overflows">
    for i, overflow in workspace.overflows key i {
      <li class="tone-{overflow.instrument.name}">
        <div>
          <button class="link toned" on.click={workspace.point_out(overflow.observation.id)}>
            {overflow.observation.name}
          </button>
          <small>{words.period(overflow.span)}</small>
        </div>
        <span class="bad">{words.megabits(overflow.lost)}</span>
      </li>
    }
  </ul>
}
