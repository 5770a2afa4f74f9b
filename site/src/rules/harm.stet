// Canceling a pass never helps. The page relies on that, since it has no words for a negative cost.
part of costs

// This is the cost as the page works it out, whether or not the pass has been canceled already.
pub proof fn canceling_never_helps(current: Forecast, other: Forecast, pass: Activity, cost: Cost) {
  require current.plan.activities.has(pass) and pass.lane is :station(_)
  require alternative(current, pass) returns _ and other == alternative(current, pass)
  require cost_of(pass, current, other) returns _ and cost == cost_of(pass, current, other)
  claim cost.lost >= 0 and cost.left_aboard >= 0
  claim every it in cost.setbacks { is_a_harm(it) }
  claim cost.lost == cost.setbacks.sum(it => change_in(it, :lost))
  claim cost.left_aboard == cost.setbacks.sum(it => change_in(it, :stored))

  spec flown = if pass.is_canceled { other } else { current }
  spec canceled = if pass.is_canceled { current } else { other }
  spec live_pass = Activity { ..pass, is_canceled: false }
  no_cost_is_negative(flown, canceled, live_pass, plan_minutes)
  setbacks_add_up(cost, flown, canceled, pass.id)
  prove every it in endings(flown, canceled) { it.flown == it.canceled or is_a_harm(it) } by {
    every_setback_is_a_harm(flown, canceled, live_pass, it.observation)
  }
}

// The observation loses more, leaves more aboard or arrives later. It never loses less.
spec fn is_a_harm(setback: Setback) -> Bool {
  is_late =
    setback.flown.arrival is some(early) and setback.canceled.arrival is some(late) and late > early
  change_in(setback, :lost) >= 0
    and (change_in(setback, :lost) > 0 or change_in(setback, :stored) > 0 or is_late)
}

spec fn is_without_pass(canceled: Forecast, flown: Forecast, pass: Activity) -> Bool {
  flown.plan.activities.has(pass)
    and pass.lane is :station(_)
    and is_with_canceled(canceled.plan, flown.plan, pass.id, true)
}

// At every moment, the recorder holds at least as much without the pass, and has lost at least as
// much.
proof fn no_cost_is_negative(flown: Forecast, canceled: Forecast, pass: Activity, now: Minute) {
  require is_without_pass(canceled, flown, pass)
  claim canceled.total(now).lost >= flown.total(now).lost
  claim canceled.total(now).stored >= flown.total(now).stored

  partitions_fall_behind(flown, canceled, pass, flown.histories.size, now)
  totals_follow_the_recorder(flown, now)
  totals_follow_the_recorder(canceled, now)
}

// At every moment, each observation has lost at least as much without the pass, and has had no more
// delivered.
pub proof fn no_observation_gains(
  flown: Forecast,
  canceled: Forecast,
  pass: Activity,
  observation: Activity,
  now: Minute,
) {
  require is_without_pass(canceled, flown, pass)
  claim canceled.ledger(observation, now).lost >= flown.ledger(observation, now).lost
  claim canceled.ledger(observation, now).delivered <= flown.ledger(observation, now).delivered

  canceling_slows_the_link(flown, canceled, pass)
  slower_link_never_helps(flown, canceled, observation, now)
}

proof fn canceling_slows_the_link(flown: Forecast, canceled: Forecast, pass: Activity) {
  require is_without_pass(canceled, flown, pass)
  claim has_slower_link(canceled, flown)

  prove every rank in 0..flown.histories.size {
    every minute in 0..plan_minutes {
      canceled.histories[rank].inflow[minute] == flown.histories[rank].inflow[minute]
    }
  } by {
    records_the_same(flown, canceled, pass, rank, minute)
  }
}

proof fn every_setback_is_a_harm(
  flown: Forecast,
  canceled: Forecast,
  pass: Activity,
  observation: Activity,
) {
  require is_without_pass(canceled, flown, pass) and flown.plan.activities.has(observation)

  spec setback = Setback {
    observation,
    flown: ending(flown, observation),
    canceled: ending(canceled, observation),
  }

  claim setback.flown == setback.canceled or is_a_harm(setback)

  if observation.lane is :instrument(_) {
    // If it loses the same, then whatever more isn't delivered is still aboard.
    no_observation_gains(flown, canceled, pass, observation, plan_minutes)
    every_megabit_is_accounted_for(flown, observation, plan_minutes)
    every_megabit_is_accounted_for(canceled, observation, plan_minutes)
    nothing_ends_in_flight(flown)
    nothing_ends_in_flight(canceled)

    // If it's home without the pass, then it was home by the same moment with it.
    if setback.canceled.arrival is some(moment) {
      no_observation_gains(flown, canceled, pass, observation, moment)
      arrives_when_it_is_home(flown, observation, moment)
      arrives_when_it_is_home(canceled, observation, moment)
    }
  }
}

proof fn partitions_fall_behind(
  flown: Forecast,
  canceled: Forecast,
  pass: Activity,
  count: Size,
  now: Minute,
) {
  require is_without_pass(canceled, flown, pass) and count <= flown.histories.size
  claim canceled.histories[..count].sum(it => it.tallies[now].lost)
    >= flown.histories[..count].sum(it => it.tallies[now].lost)
  claim canceled.histories[..count].sum(it => it.tallies[now].stored())
    >= flown.histories[..count].sum(it => it.tallies[now].stored())

  decreases count

  if count > 0 {
    partitions_fall_behind(flown, canceled, pass, count - 1, now)
    canceling_slows_the_link(flown, canceled, pass)
    every_partition_is_offered_less(flown, canceled, count - 1)
    falls_behind(flown.histories[count - 1], canceled.histories[count - 1], 0, now)
  }
}

proof fn records_the_same(
  flown: Forecast,
  canceled: Forecast,
  pass: Activity,
  rank: Size,
  minute: Minute,
) {
  require is_without_pass(canceled, flown, pass)
    and rank < flown.histories.size
    and minute < plan_minutes
  claim canceled.histories[rank].inflow[minute] == flown.histories[rank].inflow[minute]

  spec instrument = flown.plan.recorder.partitions[rank].instrument
  prove every at, it in flown.plan.activities {
    it.is_recording(instrument, minute)
      == canceled.plan.activities[at].is_recording(instrument, minute)
  }
}
