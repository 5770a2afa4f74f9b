// What's proved about the cost of canceling a pass.
part of outcome

// It's the difference between how two forecasts end, and lists just the observations that differ.
// Those that lose the most come first.
spec fn is_cost(cost: Cost, flown: Forecast, canceled: Forecast) -> Bool {
  (better, worse) = (flown.total(plan_minutes), canceled.total(plan_minutes))
  cost.lost == worse.lost - better.lost
    and cost.left_aboard == worse.stored - better.stored
    and (every at in 1..cost.setbacks.size {
      change_in(cost.setbacks[at - 1], :lost) >= change_in(cost.setbacks[at], :lost)
    })
    and is_permutation(
      cost.setbacks,
      endings(flown, canceled).filter(it => it.flown != it.canceled),
    )
}

spec fn endings(flown: Forecast, canceled: Forecast) -> [Setback] {
  flown.plan.activities.filter(it => it.lane is :instrument(_)).map(it => Setback {
    observation: it,
    flown: ending(flown, it),
    canceled: ending(canceled, it),
  })
}

spec fn ending(forecast: Forecast, observation: Activity) -> Outcome {
  Outcome {
    ledger: forecast.ledger(observation, plan_minutes),
    arrival: forecast.arrival(observation),
  }
}

// The setbacks that are listed add up to the cost.
proof fn setbacks_add_up(cost: Cost, flown: Forecast, canceled: Forecast, id: Int) {
  require flown.total(plan_minutes) returns _ and canceled.total(plan_minutes) returns _
  require is_cost(cost, flown, canceled) and is_with_canceled(canceled.plan, flown.plan, id, true)
  claim cost.lost == cost.setbacks.sum(it => change_in(it, :lost))
  claim cost.left_aboard == cost.setbacks.sum(it => change_in(it, :stored))

  changes_add_up(flown, canceled, id, :lost)
  changes_add_up(flown, canceled, id, :stored)
}

spec fn change_in(setback: Setback, place: Place) -> Int {
  place.amount_in(setback.canceled.ledger) - place.amount_in(setback.flown.ledger)
}

proof fn changes_add_up(flown: Forecast, canceled: Forecast, id: Int, place: Place) {
  require is_with_canceled(canceled.plan, flown.plan, id, true)
  claim endings(flown, canceled)
      .filter(it => it.flown != it.canceled)
      .sum(it => change_in(it, place))
    == place.amount_in(canceled.total(plan_minutes)) - place.amount_in(flown.total(plan_minutes))

  totals_add_up(flown, place, plan_minutes)
  totals_add_up(canceled, place, plan_minutes)
  spec activities = flown.plan.activities
  prove activities.map(it => place.amount_in(canceled.ledger(it, plan_minutes)))
    == canceled.plan.activities.map(it => place.amount_in(canceled.ledger(it, plan_minutes)))
  prove activities.sum(it => place.amount_in(canceled.ledger(it, plan_minutes)))
    == place.amount_in(canceled.total(plan_minutes))
  filter_sum(endings(flown, canceled), it => it.flown != it.canceled, it => change_in(it, place))
  prove endings(flown, canceled)
      .filter(it => it.flown != it.canceled)
      .sum(it => change_in(it, place))
    == endings(flown, canceled).sum(it => change_in(it, place))
  prove endings(flown, canceled).sum(it => change_in(it, place)) == activities.sum(
    it => place.amount_in(canceled.ledger(it, plan_minutes))
      - place.amount_in(flown.ledger(it, plan_minutes))
  )
}

// An observation that ends with more aboard is always counted.
pub proof fn more_aboard_is_a_delay(
  cost: Cost,
  flown: Forecast,
  canceled: Forecast,
  observation: Activity,
) {
  require flown.total(plan_minutes) returns _ and canceled.total(plan_minutes) returns _
  require is_cost(cost, flown, canceled)
  require flown.plan.activities.has(observation) and observation.lane is :instrument(_)
  claim if canceled.ledger(observation, plan_minutes).stored
      > flown.ledger(observation, plan_minutes).stored {
    any it in cost.setbacks { change_in(it, :stored) > 0 }
  }

  spec setback = Setback {
    observation,
    flown: ending(flown, observation),
    canceled: ending(canceled, observation),
  }

  prove endings(flown, canceled).has(setback)
}

// A cost counts just the deadlines that are met with the pass and not without it.
pub proof fn missed_deadlines_are_counted(cost: Cost, flown: Forecast, canceled: Forecast) {
  require flown.total(plan_minutes) returns _ and canceled.total(plan_minutes) returns _
  require is_cost(cost, flown, canceled)
  claim cost.deadlines_missed() == flown.plan.activities.count(it => {
    deadlines.standing(flown, it) is some(:met(_))
      and deadlines.standing(canceled, it) is not some(:met(_))
  })

  spec all = endings(flown, canceled)
  prove cost.deadlines_missed()
    == all.filter(it => it.flown != it.canceled).count(it => it.misses_deadline())
  prove cost.deadlines_missed() == all.count(it => it.misses_deadline())
}
