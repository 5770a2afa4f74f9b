// The figures for the whole recorder, which are the ones that a planner reads first.
part of forecast

// At any moment, each megabit that the plan has recorded is delivered, in flight, still stored or
// reported lost.
pub proof fn the_totals_account_for_everything(forecast: Forecast, now: Minute) {
  spec total = forecast.total(now)
  claim total.delivered + total.in_flight + total.stored + total.lost
    == forecast.plan.activities.sum(it => recorded_by(it, now))
  claim total.delivered >= 0 and total.in_flight >= 0 and total.stored >= 0 and total.lost >= 0

  spec activities = forecast.plan.activities
  totals_add_up(forecast, :delivered, now)
  totals_add_up(forecast, :in_flight, now)
  totals_add_up(forecast, :stored, now)
  totals_add_up(forecast, :lost, now)
  places_make_up_the_recording(forecast, activities.size, now)
}

// How much an activity has recorded by `now`, going by the plan alone.
pub spec fn recorded_by(activity: Activity, now: Int) -> Int {
  if activity.lane is :station(_) or activity.is_canceled { return 0 }
  activity.rate * (min(activity.span.end, now) - min(activity.span.start, now))
}

// What's stored and lost is what the partitions hold and have lost. What's delivered is what was
// sent until one light time ago, and what's been sent since is in flight.
pub proof fn totals_follow_the_recorder(forecast: Forecast, now: Minute) {
  spec total = forecast.total(now)
  spec landed = max(now - forecast.plan.sky.light_time, 0)
  claim total.stored == forecast.histories.sum(it => it.tallies[now].stored())
  claim total.lost == forecast.histories.sum(it => it.tallies[now].lost)
  claim total.delivered == forecast.sent_before(landed)
  claim total.in_flight == forecast.sent_before(now) - forecast.sent_before(landed)

  prove every history in forecast.histories {
    Ledger.at(history, whole_plan, now, forecast.plan.sky.light_time).in_flight
      == history.tallies[now].sent - history.tallies[landed].sent
  } by {
    ledger.agrees_with_history(history, now, forecast.plan.sky.light_time)
  }
}

pub spec fn Forecast.sent_before(self, moment: Int) -> Int {
  @histories.sum(it => it.tallies[moment].sent)
}

// No pass runs past the end of the plan, so by then all that was sent has landed.
pub proof fn nothing_ends_in_flight(forecast: Forecast) {
  claim forecast.total(plan_minutes).in_flight == 0
  claim every it in forecast.plan.activities { forecast.ledger(it, plan_minutes).in_flight == 0 }

  prove every history in forecast.histories {
    history.tallies[plan_minutes - forecast.plan.sky.light_time].sent
      == history.tallies[plan_minutes].sent
  } by {
    silent_at_the_end(forecast, history, plan_minutes)
  }
}

// Each of the four totals is the sum of that figure over the plan's activities.
pub proof fn totals_add_up(forecast: Forecast, place: Place, now: Minute) {
  spec activities = forecast.plan.activities
  claim place.amount_in(forecast.total(now))
    == activities.sum(it => place.amount_in(forecast.ledger(it, now)))

  prove every rank in 0..4 {
    partition_sum(forecast, activities, rank, place, now) == place.amount_in(
      Ledger.at(forecast.histories[rank], whole_plan, now, forecast.plan.sky.light_time)
    )
  } by {
    partition_adds_up(forecast, rank, place, now)
  }

  total_is_the_sum_of_partitions(forecast, place, now)
  each_is_in_one_partition(forecast, activities, place, now)
}

proof fn places_make_up_the_recording(forecast: Forecast, count: Size, now: Minute) {
  require count <= forecast.plan.activities.size

  spec some_of = forecast.plan.activities[..count]
  claim some_of.sum(it => recorded_by(it, now))
    == some_of.sum(it => Place.delivered.amount_in(forecast.ledger(it, now)))
      + some_of.sum(it => Place.in_flight.amount_in(forecast.ledger(it, now)))
      + some_of.sum(it => Place.stored.amount_in(forecast.ledger(it, now)))
      + some_of.sum(it => Place.lost.amount_in(forecast.ledger(it, now)))

  decreases count

  if count > 0 {
    places_make_up_the_recording(forecast, count - 1, now)
    spec last = forecast.plan.activities[count - 1]
    if last.lane is :instrument(_) { every_megabit_is_accounted_for(forecast, last, now) }
  }
}

proof fn silent_at_the_end(forecast: Forecast, history: History, moment: Minute) {
  spec last_chance = plan_minutes - forecast.plan.sky.light_time

  require forecast.histories.has(history) and moment >= last_chance

  claim history.tallies[moment].sent == history.tallies[last_chance].sent

  decreases moment

  if moment > last_chance {
    silent_at_the_end(forecast, history, moment - 1)
    if history.sent_during(moment - 1) > 0 {
      nothing_is_sent_unheard(forecast, history, moment - 1)
    }
  }
}

proof fn each_is_in_one_partition(
  forecast: Forecast,
  activities: [Activity],
  place: Place,
  now: Minute,
) {
  claim activities.sum(it => place.amount_in(forecast.ledger(it, now)))
    == partition_sum(forecast, activities, 0, place, now)
      + partition_sum(forecast, activities, 1, place, now)
      + partition_sum(forecast, activities, 2, place, now)
      + partition_sum(forecast, activities, 3, place, now)

  decreases activities.size

  if activities.last() is some(it) {
    each_is_in_one_partition(forecast, activities[..activities.size - 1], place, now)
    prove place.amount_in(forecast.ledger(it, now))
      == share_of(forecast, it, 0, place, now)
        + share_of(forecast, it, 1, place, now)
        + share_of(forecast, it, 2, place, now)
        + share_of(forecast, it, 3, place, now)
  }
}

spec fn partition_sum(
  forecast: Forecast,
  activities: [Activity],
  rank: Int,
  place: Place,
  now: Minute,
) -> Int {
  activities.sum(it => share_of(forecast, it, rank, place, now))
}

proof fn total_is_the_sum_of_partitions(forecast: Forecast, place: Place, now: Minute) {
  claim place.amount_in(forecast.total(now)) == forecast.histories.sum(
    it => place.amount_in(Ledger.at(it, whole_plan, now, forecast.plan.sky.light_time))
  )
}

// An activity's figure if it records into the partition at `rank`, and otherwise 0.
spec fn share_of(
  forecast: Forecast,
  activity: Activity,
  rank: Int,
  place: Place,
  now: Minute,
) -> Int {
  if activity.lane != :instrument(forecast.plan.recorder.partitions[rank].instrument) { return 0 }
  place.amount_in(forecast.ledger(activity, now))
}

proof fn partition_adds_up(forecast: Forecast, rank: Size, place: Place, now: Minute) {
  require rank < forecast.histories.size

  spec history = forecast.histories[rank]
  spec light_time = forecast.plan.sky.light_time
  claim forecast.plan.activities.sum(it => share_of(forecast, it, rank, place, now))
    == place.amount_in(Ledger.at(history, whole_plan, now, light_time))

  spec instrument = forecast.plan.recorder.partitions[rank].instrument
  spec lane = Lane.instrument(instrument)
  spec running = range_list(0, plan_minutes + 1)
    .map(moment => ledger.running_amount(history, place, moment, now, light_time))
  prove every minute in 0..plan_minutes {
    if history.inflow[minute] == 0 { running[minute + 1] == running[minute] }
  }

  plan.lane_adds_up(forecast.plan, lane, running, plan_minutes)
  prove every it in forecast.plan.activities {
    share_of(forecast, it, rank, place, now) == plan.change_during(it, lane, running, plan_minutes)
  } by {
    ledger.ledger_is_a_difference(history, place, it.span, now, light_time)
  }
}
