import ../rules/timing { plan_minutes }
import ../rules/verdict { Verdict }
import ../words
import ../workspace
import ./ledger_bar { LedgerBar }

// How the whole plan ends.
pub view Summary() {
  total = workspace.forecast.total(plan_minutes)
  verdict = Verdict.of(workspace.forecast)

  <section class="panel" id="summary">
    <h2 class="eyebrow">"When the plan ends"</h2>
    <p
      class="verdict"
      class.bad={verdict is :lost(_)}
      class.good={verdict == :all_home}
      role="status"
    >
      <strong>{headline(verdict)}</strong>
      <small>"{words.megabits(total.recorded())} recorded"</small>
    </p>
    <LedgerBar ledger={total}/>
  </section>
}

fn headline(verdict: Verdict) -> Text {
  match verdict {
    :lost(amount) => "{words.megabits(amount)} lost"
    :left_aboard(amount) => "{words.megabits(amount)} left aboard"
    :all_home => "It all gets home"
    :no_data => "No data yet"
  }
}

pub view Overflows() {
  <h3 class="eyebrow">"Overflows"</h3>
  if workspace.overflows.is_empty() { <p>"No partition overflows."</p> }
  <ul class="lines" id="overflows">
    for i, overflow in workspace.overflows key i {
      <li class="tone-{overflow.instrument.name}">
        <div>
          <button class="link toned" on.click={workspace.point_out(overflow.observation.id)}>
            {overflow.observation.name}
          </button>
          <small>{words.period(overflow.span)}</small>
        </div>
        <span class="bad">{words.megabits(overflow.lost)}</span>
      </li>
    }
  </ul>
}
