// How times and amounts are written on the page.
import ./rules/activity { Activity, Lane }
import ./rules/costs { Cost, Setback }
import ./rules/deadlines { Standing }
import ./rules/forecast { Forecast }
import ./rules/outcome { Outcome }
import ./rules/timing { Span, minutes_per_day, plan_days, plan_minutes }
import ./rules/verdict as verdicts { Verdict }

pub fn megabits(amount: Int) -> Text { "{amount.with_commas()} Mb" }

// The plan's last moment belongs to its last day, where it's 24:00.
pub fn day_of(minute: Int) -> Int { min(minute / minutes_per_day + 1, plan_days) }

pub fn time_of_day(minute: Int) -> Text {
  since_midnight = minute - (day_of(minute) - 1) * minutes_per_day
  "{(since_midnight / 60).zero_pad(2)}:{(since_midnight % 60).zero_pad(2)}"
}

pub fn moment(minute: Int) -> Text { "Day {day_of(minute)} {time_of_day(minute)}" }

// Reads a time such as "14:30", "9:05" or "9" on the given day.
pub fn read_moment(day: Int, time: Str) -> Int? {
  (before, after) = time.trim().cut(':')
  (hours, minutes) = (try before.parse_digits(10), try (after else "0").parse_digits(10))
  if hours >= 24 or minutes >= 60 { return none }
  (day - 1) * minutes_per_day + Int(hours) * 60 + Int(minutes)
}

pub fn period(span: Span) -> Text {
  end = if day_of(span.start) == day_of(span.end) {
    time_of_day(span.end)
  } else {
    moment(span.end)
  }

  "{moment(span.start)} to {end}"
}

pub fn duration(minutes: Int) -> Text {
  match (minutes / 60, minutes % 60) {
    (0, rest) => "{rest} min"
    (hours, 0) => "{hours} h"
    (hours, rest) => "{hours} h {rest} min"
  }
}

// Says when an observation arrives, or else why it doesn't.
pub fn arrival(outcome: Outcome) -> Text {
  if outcome.arrival is some(minute) { return moment(minute) }
  if outcome.ledger.stored > 0 { return "After day {plan_days}" }
  if outcome.ledger.lost > 0 { "Never" } else { "Canceled" }
}

pub fn verdict(ending: Verdict) -> Text {
  match ending {
    :lost(amount) => "{megabits(amount)} lost"
    :left_aboard(amount) => "{megabits(amount)} left aboard"
    :all_home => "It all gets home"
    :no_data => "No data yet"
  }
}

pub fn standing(judged: Standing) -> Text {
  match judged {
    :met(0) => "Just in time"
    :met(spare) => "{duration(spare)} to spare"
    :late(minutes) => "{duration(minutes)} late"
    :missed => "Missed"
  }
}

pub fn cost(total: Cost) -> Text {
  harm(total.lost, total.left_aboard, total.deadlines_missed())
    else if total.setbacks.is_empty() { "Nothing" } else { "Only delays" }
}

pub fn longest_delay(total: Cost) -> Text {
  claim (result == "–") == every it in total.setbacks { it.delay() == 0 and it.left_aboard() <= 0 }

  minutes = total.longest_delay()
  match (minutes > 0, total.delays_past_the_end()) {
    (true, true) => "{duration(minutes)}, some past day {plan_days}"
    (true, false) => duration(minutes)
    (false, true) => "Past day {plan_days}"
    (false, false) => "–"
  }
}

// A pass's delay is never "–" when canceling it leaves more of some observation aboard.
pub proof fn no_delay_is_hidden(
  current: Forecast,
  other: Forecast,
  pass: Activity,
  observation: Activity,
) {
  require costs.cost_of(pass, current, other) returns _

  spec flown = if pass.is_canceled { other } else { current }
  spec canceled = if pass.is_canceled { current } else { other }

  require flown.plan.activities.has(observation) and observation.lane is :instrument(_)

  claim if canceled.ledger(observation, plan_minutes).stored
      > flown.ledger(observation, plan_minutes).stored {
    longest_delay(costs.cost_of(pass, current, other)) != "–"
  }

  costs.more_aboard_is_a_delay(costs.cost_of(pass, current, other), flown, canceled, observation)
}

pub fn setback(change: Setback) -> Text {
  effect = harm(change.lost(), change.left_aboard()) else "{duration(change.delay())} later"
  if change.misses_deadline() { "{effect}, deadline missed" } else { effect }
}

fn harm(lost: Int, left_aboard: Int, deadlines_missed: Int = 0) -> Text? {
  var parts = List<Text>()
  if lost > 0 { parts.push("{megabits(lost)} lost") }
  if left_aboard > 0 { parts.push("{megabits(left_aboard)} left aboard") }
  if deadlines_missed > 0 {
    parts.push("{deadlines_missed.with_noun("deadline", "deadlines")} missed")
  }

  if parts.is_empty() { none } else { parts.join(", ") }
}

// Names a lane's color in style.css.
pub fn tone(lane: Lane) -> Literal {
  match lane {
    :instrument(instrument) => instrument.name
    :station(_) => "earth"
  }
}

expect read_moment(2, " 9:05") == 1985 and read_moment(1, "9") == 540
expect read_moment(1, each("24:00", "1:60", "-1:00", "1:", "", "noon")) is none
expect read_moment(3, "23:59") == 4319
expect megabits(12_400) == "12,400 Mb"

expect [0, 1439, 1440, 4320].map(moment)
  == ["Day 1 00:00", "Day 1 23:59", "Day 2 00:00", "Day 3 24:00"]

expect period(Span { start: 65, end: 125 }) == "Day 1 01:05 to 02:05"
expect period(Span { start: 1380, end: 1530 }) == "Day 1 23:00 to Day 2 01:30"
expect [0, 45, 120, 135].map(duration) == ["0 min", "45 min", "2 h", "2 h 15 min"]
