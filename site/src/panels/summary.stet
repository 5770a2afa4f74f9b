import ../rules/deadlines
import ../rules/timing { plan_minutes }
import ../rules/verdict { Verdict }
import ../words
import ../workspace
import ./ledger_bar { LedgerBar }
import ./observation_line { ObservationLine }

// How the whole plan ends.
pub view Summary() {
  total = workspace.forecast.total(plan_minutes)
  verdict = Verdict.of(workspace.forecast)

  <section class="panel" id="summary">
    <h2 class="eyebrow">"When the plan ends"</h2>
    <p
      class="verdict"
      class.bad={verdict is :lost(_)}
      class.good={verdict == :all_home}
      role="status"
    >
      <strong>{words.verdict(verdict)}</strong>
      <small>"{words.megabits(total.recorded())} recorded"</small>
    </p>
    <Deadlines/>
    <LedgerBar ledger={total}/>
  </section>
}

view Deadlines() {
  counted = deadlines.judgments(workspace.forecast)
  unmet = counted.filter(it => not it.standing.is_met())

  if counted.is_empty() { return }

  <p id="deadlines-met" class={if unmet.is_empty() { "good" } else { "bad" }} role="status">
    "Deadlines met: {(counted.size - unmet.size).with_commas()} of {counted.size.with_commas()}"
  </p>
  <ul class="lines" id="unmet">
    for it in unmet key it.observation.id {
      <ObservationLine observation={it.observation}>
        <span>{words.standing(it.standing)}</span>
      </ObservationLine>
    }
  </ul>
}

pub view Overflows() {
  <h3 class="eyebrow">"Overflows"</h3>
  if workspace.overflows.is_empty() { <p>"No partition overflows."</p> }
  <ul class="lines" id="overflows">
    for i, overflow in workspace.overflows key i {
      <ObservationLine observation={overflow.observation} note={words.period(overflow.span)}>
        <span class="bad">{words.megabits(overflow.lost)}</span>
      </ObservationLine>
    }
  </ul>
}
