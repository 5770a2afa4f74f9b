// How things end for each observation, and what a pass is worth.
import ./activity { Activity }
import ./deadlines { Standing }
import ./forecast {
  Forecast, arrives_when_it_is_home, every_megabit_is_accounted_for, nothing_ends_in_flight,
  totals_add_up, totals_follow_the_recorder,
}
import ./ledger { Ledger, Place }
import ./plan { is_with_canceled }
import ./slower_link {
  every_partition_is_offered_less, falls_behind, has_slower_link, slower_link_never_helps,
}
import ./timing { Minute, plan_minutes }

part costs
part harm

// An observation's ledger when the plan ends, and when its data had all reached Earth.
pub data Outcome { ledger: Ledger, arrival: Minute? }

pub fn Outcome.new(forecast: Forecast, observation: Activity) -> Outcome {
  Outcome {
    ledger: forecast.ledger(observation, plan_minutes),
    arrival: forecast.arrival(observation),
  }
}

// An observation that ends differently with a pass and without it.
pub data Setback { observation: Activity, flown: Outcome, canceled: Outcome }

pub fn Setback.lost(self) -> Int {
  claim result == change_in(self, :lost)

  @canceled.ledger.lost - @flown.ledger.lost
}

pub fn Setback.left_aboard(self) -> Int {
  claim result == change_in(self, :stored)

  @canceled.ledger.stored - @flown.ledger.stored
}

// It's 0 unless the observation arrives either way, and is later without the pass.
pub fn Setback.delay(self) -> Int {
  claim if @flown.arrival is some(early) and @canceled.arrival is some(late) and late > early {
    early + result == late
  } else {
    result == 0
  }

  (some(early), some(late)) = (@flown.arrival, @canceled.arrival) else return 0
  max(late - early, 0)
}

// Whether its deadline is met with the pass, and not without it.
pub fn Setback.misses_deadline(self) -> Bool {
  Standing.of(@observation, @flown) is some(:met(_))
    and Standing.of(@observation, @canceled) is not some(:met(_))
}

// How much worse the plan ends without one pass than with it.
pub data Cost { lost: Int, left_aboard: Int, setbacks: List<Setback> }

pub fn Cost.longest_delay(self) -> Int {
  claim every it in @setbacks { it.delay() <= result }
  claim result == 0 or any it in @setbacks { it.delay() == result }

  @setbacks.map(it => it.delay()).max() else 0
}

pub fn Cost.deadlines_missed(self) -> Int { @setbacks.count(it => it.misses_deadline()) }

// The total that's left aboard can't tell this, since one observation may stay in place of another,
// which is then lost.
pub fn Cost.delays_past_the_end(self) -> Bool {
  claim result == any it in @setbacks { it.canceled.ledger.stored > it.flown.ledger.stored }

  @setbacks.any(it => it.left_aboard() > 0)
}

// Returns the forecast with this pass canceled, or restored if it's canceled now.
pub fn alternative(forecast: Forecast, pass: Activity) -> Forecast {
  claim never panics
  claim is_with_canceled(result.plan, forecast.plan, pass.id, not pass.is_canceled)

  var plan = copy forecast.plan
  plan.set_canceled(pass.id, not pass.is_canceled)
  Forecast(plan)
}

// `other` is this pass's `alternative`.
pub fn cost_of(pass: Activity, current: Forecast, other: Forecast) -> Cost {
  claim never panics
  claim if pass.is_canceled {
    is_cost(result, other, current)
  } else {
    is_cost(result, current, other)
  }

  if pass.is_canceled { compare(other, current) } else { compare(current, other) }
}

fn compare(flown: Forecast, canceled: Forecast) -> Cost {
  claim is_cost(result, flown, canceled)

  (better, worse) = (flown.total(plan_minutes), canceled.total(plan_minutes))
  pairs = flown.plan.observations().map(observation => Setback {
    observation,
    flown: Outcome(flown, observation),
    canceled: Outcome(canceled, observation),
  })

  prove pairs == endings(flown, canceled)

  Cost {
    lost: worse.lost - better.lost,
    left_aboard: worse.stored - better.stored,
    setbacks: pairs
      .filter(it => it.flown != it.canceled)
      .sorted_by(it => (-it.lost(), -it.left_aboard(), -it.delay())),
  }
}
