import ../rules/deadlines
import ../rules/timing { plan_minutes }
import ../rules/verdict { Verdict }
import ../selection
import ../words
import ../workspace
import ./ledger_bar { LedgerBar }

// How the whole plan ends.
pub view Summary() {
  total = workspace.forecast.total(plan_minutes)
  verdict = Verdict.of(workspace.forecast)

  <section class="panel" id="summary">
    <h2 class="eyebrow">"When the plan ends"</h2>
    <p
      class="verdict"
      class.bad={verdict is :lost(_)}
      class.good={verdict == :all_home}
      role="status"
    >
      <strong>{words.verdict(verdict)}</strong>
      <small>"{words.megabits(total.recorded())} recorded"</small>
    </p>
    <Deadlines/>
    <LedgerBar ledger={total}/>
  </section>
}

view Deadlines() {
  counted = deadlines.judgments(workspace.forecast)
  unmet = counted.filter(it => not it.standing.is_met())

  if counted.is_empty() { return }

  <p id="deadlines-met" class={if unmet.is_empty() { "good" } else { "bad" }} role="status">
    "Deadlines met: {(counted.size - unmet.size).with_commas()} of {counted.size.with_commas()}"
  </p>
  <ul class="lines" id="unmet">
    for it in unmet key it.observation.id {
      <li class="tone-{words.tone(it.observation.lane)}">
        <button class="link toned" on.click={selection.point_out(it.observation.id)}>
          {it.observation.name}
        </button>
        <span>{words.standing(it.standing)}</span>
      </li>
    }
  </ul>
}

pub view Overflows() {
  <h3 class="eyebrow">"Overflows"</h3>
  if workspace.overflows.is_empty() { <p>"No partition overflows."</p> }
  <ul class="lines" id="overflows">
    for i, overflow in workspace.overflows key i {
      <li class="tone-{overflow.instrument.name}">
        <div>
          <button class="link toned" on.click={selection.point_out(overflow.observation.id)}>
            {overflow.observation.name}
          </button>
          <small>{words.period(overflow.span)}</small>
        </div>
        <span class="bad">{words.megabits(overflow.lost)}</span>
      </li>
    }
  </ul>
}
