import ../rules/activity { Activity }
import ../rules/deadlines { Standing }
import ../rules/outcome { Outcome }
import ../rules/pass_search
import ../words
import ../workspace
import ./ledger_bar { LedgerBar }
import ./search_form { SearchForm }

// What becomes of one observation.
pub view Fate(observation: Activity) {
  ending = Outcome(workspace.forecast, observation)

  <h3 class="eyebrow ruled">"Reaches Earth"</h3>
  <p class="headline">
    <strong>{words.arrival(ending)}</strong><small>{explanation(observation, ending)}</small>
  </p>
  if observation.needed_by is some(deadline) and Standing.of(observation, ending) is some(judged) {
    <p id="standing">
      <span>"Needed by {words.moment(deadline)}"</span>
      <b class={if judged.is_met() { "good" } else { "bad" }}>
        {words.standing(judged)}
      </b>
    </p>
  }
  if pass_search.is_needed(workspace.forecast, observation) { <SearchForm/> }
  <LedgerBar ledger={ending.ledger}/>
}

fn explanation(observation: Activity, ending: Outcome) -> Text {
  if ending.arrival is some(arrival) {
    subject = if ending.ledger.lost > 0 { "What isn't lost" } else { "All of it" }
    return "{subject} is home {words.duration(arrival - observation.span.start)} after recording starts."
  }

  if observation.is_canceled { return "It records nothing." }
  if ending.ledger.stored > 0 { return "It needs more time on a pass before the plan ends." }
  "Its partition has no room for any of it."
}
