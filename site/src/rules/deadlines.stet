// Whether an observation is home when it's needed.
import ./activity { Activity }
import ./forecast { Forecast }
import ./outcome { Outcome }
import ./timing { Minute }

// A deadline is met with some minutes to spare, or the data is some minutes late, or some of it
// never comes.
pub type Standing = met(Int) | late(Int) | missed

pub fn Standing.is_met(self) -> Bool { self is :met(_) }

// It's none if the observation has no deadline, or is canceled.
pub fn Standing.of(observation: Activity, ending: Outcome) -> Standing? {
  claim never panics

  deadline = try observation.needed_by
  if observation.is_canceled { return none }
  arrival = ending.arrival else return :missed
  if ending.ledger.lost > 0 { return :missed }
  if arrival <= deadline { :met(deadline - arrival) } else { :late(arrival - deadline) }
}

pub fn standing(forecast: Forecast, observation: Activity) -> Standing? {
  claim never panics
  claim (result is none) == (observation.needed_by is none or observation.is_canceled)

  if observation.needed_by is none { return none }
  Standing.of(observation, Outcome(forecast, observation))
}

pub data Judgment { observation: Activity, standing: Standing }

// Returns the deadlines that count, soonest first.
pub fn judgments(forecast: Forecast) -> List<Judgment> {
  forecast.plan.activities
    .filter_map(observation => Judgment { observation, standing: try standing(forecast, observation) })
    .sorted_by(it => it.observation.needed_by else panic("only a deadline is judged"))
}

// Whether every megabit that the observation records has landed by this moment.
pub spec fn is_home_by(forecast: Forecast, observation: Activity, moment: Minute) -> Bool {
  forecast.ledger(observation, moment).delivered == observation.rate * observation.span.minutes()
}
