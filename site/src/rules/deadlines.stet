// Whether an observation is home when it's needed.
import ./activity { Activity }
import ./forecast {
  Forecast, arrives_when_it_is_home, every_megabit_is_accounted_for, nothing_ends_in_flight,
}
import ./outcome { Outcome }
import ./plan { Plan }
import ./slower_link { has_slower_link, same_link_same_histories }
import ./timing { Minute, plan_minutes }

// A deadline is met with some minutes to spare, or the data is some minutes late, or some of it
// never comes.
pub type Standing = met(Int) | late(Int) | missed

pub fn Standing.is_met(self) -> Bool { self is :met(_) }

// It's none if the observation has no deadline, or is canceled.
pub fn Standing.of(observation: Activity, ending: Outcome) -> Standing? {
  claim never panics

  deadline = try observation.needed_by
  if observation.is_canceled { return none }
  arrival = ending.arrival else return :missed
  if ending.ledger.lost > 0 { return :missed }
  if arrival <= deadline { :met(deadline - arrival) } else { :late(arrival - deadline) }
}

pub fn standing(forecast: Forecast, observation: Activity) -> Standing? {
  claim never panics
  claim (result is none) == (observation.needed_by is none or observation.is_canceled)

  if observation.needed_by is none { return none }
  Standing.of(observation, Outcome(forecast, observation))
}

pub data Judgment { observation: Activity, standing: Standing }

// Returns the deadlines that count, soonest first.
pub fn judgments(forecast: Forecast) -> List<Judgment> {
  claim result.size
    == forecast.plan.activities.count(it => it.needed_by is not none and not it.is_canceled)
  claim every it in result {
    forecast.plan.activities.has(it.observation)
      and standing(forecast, it.observation) == it.standing
  }

  claim every activity in forecast.plan.activities {
    standing(forecast, activity) is none or any it in result { it.observation == activity }
  }

  forecast.plan.activities
    .filter_map(observation => Judgment {
      observation,
      standing: try standing(forecast, observation),
    })
    .sorted_by(it => it.observation.needed_by else panic("only a deadline is judged"))
}

// Whether every megabit that the observation records has landed by this moment.
pub spec fn is_home_by(forecast: Forecast, observation: Activity, moment: Minute) -> Bool {
  forecast.ledger(observation, moment).delivered == observation.rate * observation.span.minutes()
}

// Take any moment. All of an observation has landed by then just when its standing says so, which
// makes the minutes to spare and the minutes late exact.
pub proof fn standing_is_exact(forecast: Forecast, observation: Activity, now: Minute) {
  require forecast.plan.activities.has(observation) and not observation.is_canceled
  claim if observation.needed_by is some(deadline) {
    is_home_by(forecast, observation, now) == match standing(forecast, observation) {
      some(:met(spare)) => now >= deadline - spare
      some(:late(minutes)) => now >= deadline + minutes
      else => false
    }
  }

  if observation.lane is :instrument(_) {
    every_megabit_is_accounted_for(forecast, observation, plan_minutes)
    arrives_when_it_is_home(forecast, observation, now)
  }
}

// A deadline is met just when every megabit has landed by then, and "missed" just when some is lost
// or left aboard.
pub proof fn met_means_landed(forecast: Forecast, observation: Activity) {
  require forecast.plan.activities.has(observation) and not observation.is_canceled

  spec ending = forecast.ledger(observation, plan_minutes)
  claim if observation.needed_by is some(deadline) {
    (standing(forecast, observation) is some(:met(_)))
        == is_home_by(forecast, observation, deadline)
      and (standing(forecast, observation) == :missed) == (ending.lost > 0 or ending.stored > 0)
  }

  if observation.needed_by is some(deadline) {
    standing_is_exact(forecast, observation, deadline)
    every_megabit_is_accounted_for(forecast, observation, plan_minutes)
    nothing_ends_in_flight(forecast)
  }
}

// Plans that differ only in their deadlines keep, lose and send the same from each partition in
// each minute.
pub proof fn deadlines_change_nothing(one: Forecast, other: Forecast) {
  require differ_only_in_deadlines(one.plan, other.plan)
  claim one.link == other.link and one.histories == other.histories

  // Neither link is faster than the other.
  deadlines_slow_nothing(one, other)
  deadlines_slow_nothing(other, one)
  same_link_same_histories(one, other)
}

spec fn differ_only_in_deadlines(one: Plan, other: Plan) -> Bool {
  one.sky == other.sky
    and one.recorder == other.recorder
    and one.activities.size == other.activities.size
    and every at, it in one.activities {
      Activity { ..it, needed_by: none } == Activity { ..other.activities[at], needed_by: none }
    }
}

proof fn deadlines_slow_nothing(one: Forecast, other: Forecast) {
  require differ_only_in_deadlines(one.plan, other.plan)
  claim has_slower_link(one, other)
}
