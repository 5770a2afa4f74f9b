// Canceling a pass never helps. The page relies on that, since it has no words for a negative cost.
part of outcome

// This is the cost as the page works it out, whether or not the pass has been canceled already.
pub proof fn canceling_never_helps(current: Forecast, other: Forecast, pass: Activity, cost: Cost) {
  require current.plan.activities.has(pass) and pass.lane is :station(_)
  require alternative(current, pass) returns _ and other == alternative(current, pass)
  require cost_of(pass, current, other) returns _ and cost == cost_of(pass, current, other)
  claim cost.lost >= 0 and cost.left_aboard >= 0
  claim every it in cost.setbacks { is_a_harm(it) }
  claim cost.lost == cost.setbacks.sum(it => change_in(it, :lost))
  claim cost.left_aboard == cost.setbacks.sum(it => change_in(it, :stored))

  spec flown = if pass.is_canceled { other } else { current }
  spec canceled = if pass.is_canceled { current } else { other }
  spec live_pass = Activity { ..pass, is_canceled: false }
  no_cost_is_negative(flown, canceled, live_pass, plan_minutes)
  setbacks_add_up(cost, flown, canceled, pass.id)
  prove every it in endings(flown, canceled) { it.flown == it.canceled or is_a_harm(it) } by {
    every_setback_is_a_harm(flown, canceled, live_pass, it.observation)
  }
}

// The observation loses more, leaves more aboard or arrives later. It never loses less.
spec fn is_a_harm(setback: Setback) -> Bool {
  is_late =
    setback.flown.arrival is some(early) and setback.canceled.arrival is some(late) and late > early
  change_in(setback, :lost) >= 0
    and (change_in(setback, :lost) > 0 or change_in(setback, :stored) > 0 or is_late)
}

spec fn is_without_pass(canceled: Forecast, flown: Forecast, pass: Activity) -> Bool {
  flown.plan.activities.has(pass)
    and pass.lane is :station(_)
    and is_with_canceled(canceled.plan, flown.plan, pass.id, true)
}

// At every moment, the recorder holds at least as much without the pass, and has lost at least as
// much.
proof fn no_cost_is_negative(flown: Forecast, canceled: Forecast, pass: Activity, now: Minute) {
  require is_without_pass(canceled, flown, pass)
  claim canceled.total(now).lost >= flown.total(now).lost
  claim canceled.total(now).stored >= flown.total(now).stored

  partitions_fall_behind(flown, canceled, pass, flown.histories.size, now)
  totals_follow_the_recorder(flown, now)
  totals_follow_the_recorder(canceled, now)
}

// At every moment, each observation has lost at least as much without the pass, and has had no more
// delivered.
pub proof fn no_observation_gains(
  flown: Forecast,
  canceled: Forecast,
  pass: Activity,
  observation: Activity,
  now: Minute,
) {
  require is_without_pass(canceled, flown, pass)
  claim canceled.ledger(observation, now).lost >= flown.ledger(observation, now).lost
  claim canceled.ledger(observation, now).delivered <= flown.ledger(observation, now).delivered

  canceling_slows_the_link(flown, canceled, pass)
  slower_link_never_helps(flown, canceled, observation, now)
}

// Lengthening the low sky never promises more. At every moment, each observation has lost at least
// as much, and has had no more delivered.
pub proof fn more_low_sky_never_helps(
  less: Forecast,
  more: Forecast,
  observation: Activity,
  now: Minute,
) {
  require more.plan.activities == less.plan.activities and more.plan.recorder == less.plan.recorder
  require more.plan.sky == Sky { ..less.plan.sky, low_sky: more.plan.sky.low_sky }
  require more.plan.sky.low_sky >= less.plan.sky.low_sky
  claim more.ledger(observation, now).lost >= less.ledger(observation, now).lost
  claim more.ledger(observation, now).delivered <= less.ledger(observation, now).delivered

  slower_link_never_helps(less, more, observation, now)
}

// The two have the same light time and recorder and record the same, and `worse` can never send
// faster.
pub spec fn has_slower_link(worse: Forecast, better: Forecast) -> Bool {
  worse.plan.sky.light_time == better.plan.sky.light_time
    and worse.plan.recorder == better.plan.recorder
    and (every minute in 0..plan_minutes { worse.link[minute] <= better.link[minute] })
    and every rank in 0..better.histories.size {
      every minute in 0..plan_minutes {
        worse.histories[rank].inflow[minute] == better.histories[rank].inflow[minute]
      }
    }
}

proof fn canceling_slows_the_link(flown: Forecast, canceled: Forecast, pass: Activity) {
  require is_without_pass(canceled, flown, pass)
  claim has_slower_link(canceled, flown)

  prove every rank in 0..flown.histories.size {
    every minute in 0..plan_minutes {
      canceled.histories[rank].inflow[minute] == flown.histories[rank].inflow[minute]
    }
  } by {
    records_the_same(flown, canceled, pass, rank, minute)
  }
}

pub proof fn slower_link_never_helps(
  better: Forecast,
  worse: Forecast,
  observation: Activity,
  now: Minute,
) {
  require has_slower_link(worse, better)
  claim worse.ledger(observation, now).lost >= better.ledger(observation, now).lost
  claim worse.ledger(observation, now).delivered <= better.ledger(observation, now).delivered

  if observation.lane is :instrument(instrument) {
    spec rank = better.plan.recorder.rank(instrument)
    every_partition_is_offered_less(better, worse, rank)
    ledger_falls_behind(
      better.histories[rank],
      worse.histories[rank],
      observation.span,
      now,
      better.plan.sky.light_time,
    )
  }
}

// If neither link is ever the faster, then each partition keeps, loses and sends just the same.
pub proof fn same_link_same_histories(one: Forecast, other: Forecast) {
  require has_slower_link(one, other) and has_slower_link(other, one)
  claim one.link == other.link and one.histories == other.histories

  // Each partition is offered no more than its twin, and no less.
  prove every rank in 0..one.histories.size { one.histories[rank] == other.histories[rank] } by {
    every_partition_is_offered_less(one, other, rank)
    every_partition_is_offered_less(other, one, rank)
    same_offer_same_history(one.histories[rank], other.histories[rank])
  }
}

proof fn same_offer_same_history(one: History, other: History) {
  require is_offered_less(one, other) and is_offered_less(other, one)
  claim one == other

  // Neither gets ahead of the other.
  prove every now in 0..=plan_minutes { one.tallies[now] == other.tallies[now] } by {
    falls_behind(one, other, 0, now)
    falls_behind(other, one, 0, now)
  }
}

proof fn every_setback_is_a_harm(
  flown: Forecast,
  canceled: Forecast,
  pass: Activity,
  observation: Activity,
) {
  require is_without_pass(canceled, flown, pass) and flown.plan.activities.has(observation)

  spec setback = Setback {
    observation,
    flown: ending(flown, observation),
    canceled: ending(canceled, observation),
  }

  claim setback.flown == setback.canceled or is_a_harm(setback)

  if observation.lane is :instrument(_) {
    // If it loses the same, then whatever more isn't delivered is still aboard.
    no_observation_gains(flown, canceled, pass, observation, plan_minutes)
    every_megabit_is_accounted_for(flown, observation, plan_minutes)
    every_megabit_is_accounted_for(canceled, observation, plan_minutes)
    nothing_ends_in_flight(flown)
    nothing_ends_in_flight(canceled)

    // If it's home without the pass, then it was home by the same moment with it.
    if setback.canceled.arrival is some(moment) {
      no_observation_gains(flown, canceled, pass, observation, moment)
      arrives_when_it_is_home(flown, observation, moment)
      arrives_when_it_is_home(canceled, observation, moment)
    }
  }
}

proof fn partitions_fall_behind(
  flown: Forecast,
  canceled: Forecast,
  pass: Activity,
  count: Size,
  now: Minute,
) {
  require is_without_pass(canceled, flown, pass) and count <= flown.histories.size
  claim canceled.histories[..count].sum(it => it.tallies[now].lost)
    >= flown.histories[..count].sum(it => it.tallies[now].lost)
  claim canceled.histories[..count].sum(it => it.tallies[now].stored())
    >= flown.histories[..count].sum(it => it.tallies[now].stored())

  decreases count

  if count > 0 {
    partitions_fall_behind(flown, canceled, pass, count - 1, now)
    canceling_slows_the_link(flown, canceled, pass)
    every_partition_is_offered_less(flown, canceled, count - 1)
    falls_behind(flown.histories[count - 1], canceled.histories[count - 1], 0, now)
  }
}

// The two differ only in that `worse` is never offered more of the link.
spec fn is_offered_less(worse: History, better: History) -> Bool {
  worse.capacity == better.capacity and every minute in 0..plan_minutes {
    worse.inflow[minute] == better.inflow[minute]
      and worse.offered[minute] <= better.offered[minute]
  }
}

proof fn every_partition_is_offered_less(better: Forecast, worse: Forecast, rank: Size) {
  require has_slower_link(worse, better) and rank < better.histories.size
  claim is_offered_less(worse.histories[rank], better.histories[rank])

  decreases rank

  if rank > 0 {
    every_partition_is_offered_less(better, worse, rank - 1)
    prove every minute in 0..plan_minutes {
      worse.histories[rank].offered[minute] <= better.histories[rank].offered[minute]
    } by {
      falls_behind(better.histories[rank - 1], worse.histories[rank - 1], 0, minute)
    }
  }
}

proof fn records_the_same(
  flown: Forecast,
  canceled: Forecast,
  pass: Activity,
  rank: Size,
  minute: Minute,
) {
  require is_without_pass(canceled, flown, pass)
    and rank < flown.histories.size
    and minute < plan_minutes
  claim canceled.histories[rank].inflow[minute] == flown.histories[rank].inflow[minute]

  spec instrument = flown.plan.recorder.partitions[rank].instrument
  prove every at, it in flown.plan.activities {
    it.is_recording(instrument, minute)
      == canceled.plan.activities[at].is_recording(instrument, minute)
  }
}

// Take the data that's recorded from `start` on. By `now`, the partition that's offered less has
// kept no more of it, and its radio has got no further into it.
proof fn falls_behind(better: History, worse: History, start: Minute, now: Minute) {
  require is_offered_less(worse, better) and start <= now
  claim worse.tallies[now].stored() >= better.tallies[now].stored()
  claim worse.tallies[now].kept - worse.tallies[start].kept
    <= better.tallies[now].kept - better.tallies[start].kept
  claim worse.tallies[now].lost - worse.tallies[start].lost
    >= better.tallies[now].lost - better.tallies[start].lost
  claim worse.tallies[now].sent - worse.tallies[start].kept
    <= better.tallies[now].sent - better.tallies[start].kept

  decreases now

  if now > 0 { falls_behind(better, worse, min(start, now - 1), now - 1) }
}

proof fn ledger_falls_behind(
  better: History,
  worse: History,
  span: Span,
  now: Minute,
  light_time: LightTime,
) {
  require is_offered_less(worse, better)
  claim Ledger.at(worse, span, now, light_time).lost
    >= Ledger.at(better, span, now, light_time).lost
  claim Ledger.at(worse, span, now, light_time).delivered
    <= Ledger.at(better, span, now, light_time).delivered

  spec start = min(span.start, now)
  spec landed = max(now - light_time, 0)
  falls_behind(better, worse, start, min(span.end, now))
  if start <= landed { falls_behind(better, worse, start, landed) }
}
