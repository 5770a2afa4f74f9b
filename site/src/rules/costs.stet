// What canceling a pass would cost.
import ./activity { Activity }
import ./deadlines { Standing }
import ./forecast {
  Forecast, arrives_when_it_is_home, every_megabit_is_accounted_for, nothing_ends_in_flight,
  totals_add_up, totals_follow_the_recorder,
}
import ./ledger { Place }
import ./outcome { Outcome }
import ./plan { is_with_canceled }
import ./slower_link {
  every_partition_is_offered_less, falls_behind, has_slower_link, slower_link_never_helps,
}
import ./timing { Minute, plan_minutes }

part harm

// An observation that ends differently with a pass and without it.
pub data Setback { observation: Activity, flown: Outcome, canceled: Outcome }

pub fn Setback.lost(self) -> Int {
  claim result == change_in(self, :lost)

  @canceled.ledger.lost - @flown.ledger.lost
}

pub fn Setback.left_aboard(self) -> Int {
  claim result == change_in(self, :stored)

  @canceled.ledger.stored - @flown.ledger.stored
}

// It's 0 unless the observation arrives either way, and is later without the pass.
pub fn Setback.delay(self) -> Int {
  claim if @flown.arrival is some(early) and @canceled.arrival is some(late) and late > early {
    early + result == late
  } else {
    result == 0
  }

  (some(early), some(late)) = (@flown.arrival, @canceled.arrival) else return 0
  max(late - early, 0)
}

// Whether its deadline is met with the pass, and not without it.
pub fn Setback.misses_deadline(self) -> Bool {
  Standing.of(@observation, @flown) is some(:met(_))
    and Standing.of(@observation, @canceled) is not some(:met(_))
}

// How much worse the plan ends without one pass than with it.
pub data Cost { lost: Int, left_aboard: Int, setbacks: List<Setback> }

pub fn Cost.longest_delay(self) -> Int {
  claim every it in @setbacks { it.delay() <= result }
  claim result == 0 or any it in @setbacks { it.delay() == result }

  @setbacks.map(it => it.delay()).max() else 0
}

pub fn Cost.deadlines_missed(self) -> Int { @setbacks.count(it => it.misses_deadline()) }

// The total that's left aboard can't tell this, since one observation may stay in place of another,
// which is then lost.
pub fn Cost.delays_past_the_end(self) -> Bool {
  claim result == any it in @setbacks { it.canceled.ledger.stored > it.flown.ledger.stored }

  @setbacks.any(it => it.left_aboard() > 0)
}

// Returns the forecast with this pass canceled, or restored if it's canceled now.
pub fn alternative(forecast: Forecast, pass: Activity) -> Forecast {
  claim never panics
  claim is_with_canceled(result.plan, forecast.plan, pass.id, not pass.is_canceled)

  var plan = copy forecast.plan
  plan.set_canceled(pass.id, not pass.is_canceled)
  Forecast(plan)
}

// `other` is this pass's `alternative`.
pub fn cost_of(pass: Activity, current: Forecast, other: Forecast) -> Cost {
  claim never panics
  claim if pass.is_canceled {
    is_cost(result, other, current)
  } else {
    is_cost(result, current, other)
  }

  if pass.is_canceled { compare(other, current) } else { compare(current, other) }
}

fn compare(flown: Forecast, canceled: Forecast) -> Cost {
  claim is_cost(result, flown, canceled)

  (better, worse) = (flown.total(plan_minutes), canceled.total(plan_minutes))
  pairs = flown.plan.observations().map(observation => Setback {
    observation,
    flown: Outcome(flown, observation),
    canceled: Outcome(canceled, observation),
  })

  prove pairs == endings(flown, canceled)

  Cost {
    lost: worse.lost - better.lost,
    left_aboard: worse.stored - better.stored,
    setbacks: pairs
      .filter(it => it.flown != it.canceled)
      .sorted_by(it => (-it.lost(), -it.left_aboard(), -it.delay())),
  }
}

// A cost is the difference between how two forecasts end, and lists just the observations that
// differ. Those that lose the most come first.
spec fn is_cost(cost: Cost, flown: Forecast, canceled: Forecast) -> Bool {
  (better, worse) = (flown.total(plan_minutes), canceled.total(plan_minutes))
  cost.lost == worse.lost - better.lost
    and cost.left_aboard == worse.stored - better.stored
    and (every at in 1..cost.setbacks.size {
      change_in(cost.setbacks[at - 1], :lost) >= change_in(cost.setbacks[at], :lost)
    })
    and is_permutation(
      cost.setbacks,
      endings(flown, canceled).filter(it => it.flown != it.canceled),
    )
}

spec fn endings(flown: Forecast, canceled: Forecast) -> [Setback] {
  flown.plan.activities.filter(it => it.lane is :instrument(_)).map(it => Setback {
    observation: it,
    flown: ending(flown, it),
    canceled: ending(canceled, it),
  })
}

spec fn ending(forecast: Forecast, observation: Activity) -> Outcome {
  Outcome {
    ledger: forecast.ledger(observation, plan_minutes),
    arrival: forecast.arrival(observation),
  }
}

// The setbacks that are listed add up to the cost.
proof fn setbacks_add_up(cost: Cost, flown: Forecast, canceled: Forecast, id: Int) {
  require flown.total(plan_minutes) returns _ and canceled.total(plan_minutes) returns _
  require is_cost(cost, flown, canceled) and is_with_canceled(canceled.plan, flown.plan, id, true)
  claim cost.lost == cost.setbacks.sum(it => change_in(it, :lost))
  claim cost.left_aboard == cost.setbacks.sum(it => change_in(it, :stored))

  changes_add_up(flown, canceled, id, :lost)
  changes_add_up(flown, canceled, id, :stored)
}

spec fn change_in(setback: Setback, place: Place) -> Int {
  place.amount_in(setback.canceled.ledger) - place.amount_in(setback.flown.ledger)
}

proof fn changes_add_up(flown: Forecast, canceled: Forecast, id: Int, place: Place) {
  require is_with_canceled(canceled.plan, flown.plan, id, true)
  claim endings(flown, canceled)
      .filter(it => it.flown != it.canceled)
      .sum(it => change_in(it, place))
    == place.amount_in(canceled.total(plan_minutes)) - place.amount_in(flown.total(plan_minutes))

  totals_add_up(flown, place, plan_minutes)
  totals_add_up(canceled, place, plan_minutes)
  spec activities = flown.plan.activities
  prove activities.map(it => place.amount_in(canceled.ledger(it, plan_minutes)))
    == canceled.plan.activities.map(it => place.amount_in(canceled.ledger(it, plan_minutes)))
  prove activities.sum(it => place.amount_in(canceled.ledger(it, plan_minutes)))
    == place.amount_in(canceled.total(plan_minutes))
  filter_sum(endings(flown, canceled), it => it.flown != it.canceled, it => change_in(it, place))
  prove endings(flown, canceled)
      .filter(it => it.flown != it.canceled)
      .sum(it => change_in(it, place))
    == endings(flown, canceled).sum(it => change_in(it, place))
  prove endings(flown, canceled).sum(it => change_in(it, place)) == activities.sum(
    it => place.amount_in(canceled.ledger(it, plan_minutes))
      - place.amount_in(flown.ledger(it, plan_minutes))
  )
}

// An observation that ends with more aboard is always counted.
pub proof fn more_aboard_is_a_delay(
  cost: Cost,
  flown: Forecast,
  canceled: Forecast,
  observation: Activity,
) {
  require flown.total(plan_minutes) returns _ and canceled.total(plan_minutes) returns _
  require is_cost(cost, flown, canceled)
  require flown.plan.activities.has(observation) and observation.lane is :instrument(_)
  claim if canceled.ledger(observation, plan_minutes).stored
      > flown.ledger(observation, plan_minutes).stored {
    any it in cost.setbacks { change_in(it, :stored) > 0 }
  }

  spec setback = Setback {
    observation,
    flown: ending(flown, observation),
    canceled: ending(canceled, observation),
  }

  prove endings(flown, canceled).has(setback)
}

// A cost counts just the deadlines that are met with the pass and not without it.
pub proof fn missed_deadlines_are_counted(cost: Cost, flown: Forecast, canceled: Forecast) {
  require flown.total(plan_minutes) returns _ and canceled.total(plan_minutes) returns _
  require is_cost(cost, flown, canceled)
  claim cost.deadlines_missed() == flown.plan.activities.count(it => {
    deadlines.standing(flown, it) is some(:met(_))
      and deadlines.standing(canceled, it) is not some(:met(_))
  })

  spec all = endings(flown, canceled)
  prove cost.deadlines_missed()
    == all.filter(it => it.flown != it.canceled).count(it => it.misses_deadline())
  prove cost.deadlines_missed() == all.count(it => it.misses_deadline())
}
