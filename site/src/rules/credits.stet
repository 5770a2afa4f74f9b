// Which pass is credited with what's sent.
part of reception

// Whether this pass gets what the orbiter sends during `minute`.
spec fn has_the_radio(plan: Plan, pass: Activity, minute: Int) -> Bool {
  passes = plan.activities.filter(it => it.lane is :station(_))
  0 <= minute < plan_minutes
    and flows.receiver(plan.sky, passes, minute) is some(at)
    and passes[at].id == pass.id
}

// How much reaches this pass during each minute on Earth.
spec fn received_by_minute(forecast: Forecast, pass: Activity) -> [Int] {
  range_list(0, plan_minutes).map(heard => {
    sent = heard - forecast.plan.sky.light_time
    if has_the_radio(forecast.plan, pass, sent) { forecast.sent_during(sent) } else { 0 }
  })
}

// How much would if the recorder never ran dry.
spec fn possible_by_minute(forecast: Forecast, pass: Activity) -> [Int] {
  range_list(0, plan_minutes).map(heard => {
    sent = heard - forecast.plan.sky.light_time
    if has_the_radio(forecast.plan, pass, sent) { Int(forecast.link[sent]) } else { 0 }
  })
}

proof fn heard_only_during_the_pass(plan: Plan, pass: Activity) {
  require plan.activities.has(pass)
  claim every heard in 0..plan_minutes {
    if has_the_radio(plan, pass, heard - plan.sky.light_time) { pass.span.has(heard) }
  }
}

// What the passes receive adds up to what's delivered.
pub proof fn receptions_add_up(forecast: Forecast) {
  spec passes = forecast.plan.activities.filter(it => it.lane is :station(_))

  require every it in passes { reception(forecast, it) returns _ }

  claim passes.sum(it => reception(forecast, it).received) == forecast.total(plan_minutes).delivered

  prove every it in passes {
    reception(forecast, it).received == received_by_minute(forecast, it)[..plan_minutes].sum()
  }

  received_so_far(forecast, plan_minutes)
  totals_follow_the_recorder(forecast, plan_minutes)
}

proof fn received_so_far(forecast: Forecast, now: Minute) {
  spec passes = forecast.plan.activities.filter(it => it.lane is :station(_))
  claim passes.sum(it => received_by_minute(forecast, it)[..now].sum())
    == forecast.sent_before(max(now - forecast.plan.sky.light_time, 0))

  decreases now

  if now == 0 { return }
  received_so_far(forecast, now - 1)

  // What was sent in one more minute goes to just one pass, and nothing is sent if there's none.
  spec sent = now - 1 - forecast.plan.sky.light_time
  prove if sent >= 0 {
    forecast.sent_before(sent + 1) == forecast.sent_before(sent) + forecast.sent_during(sent)
  }

  prove every it in passes {
    received_by_minute(forecast, it)[..now].sum()
      == received_by_minute(forecast, it)[..now - 1].sum()
        + received_by_minute(forecast, it)[now - 1]
  }

  if sent >= 0 and flows.receiver(forecast.plan.sky, passes, sent) is some(at) {
    sum_differs_at(
      passes,
      at,
      it => received_by_minute(forecast, it)[..now].sum(),
      it => received_by_minute(forecast, it)[..now - 1].sum(),
    )
  } else {
    sum_same(
      passes,
      it => received_by_minute(forecast, it)[..now].sum(),
      it => received_by_minute(forecast, it)[..now - 1].sum(),
    )
    if sent >= 0 {
      the_link_is_used_in_full(forecast, sent)
      prove forecast.link[sent] == 0
      prove forecast.sent_during(sent) == 0
    }
  }
}

// A pass never receives more than its rate allows.
pub proof fn no_pass_is_overfilled(forecast: Forecast, pass: Activity) {
  require forecast.plan.activities.has(pass)
  claim every heard in 0..plan_minutes {
    0
      <= received_by_minute(forecast, pass)[heard]
      <= possible_by_minute(forecast, pass)[heard]
      <= pass.rate
  }

  prove every sent in 0..plan_minutes {
    0 <= forecast.sent_during(sent) <= forecast.link[sent]
  } by {
    the_link_is_used_in_full(forecast, sent)
  }
}

// In a minute when Mars is low at its station, a pass never receives more than half its rate,
// rounded up, and isn't said to be able to.
pub proof fn no_more_than_half_while_low(forecast: Forecast, pass: Activity, heard: Minute) {
  require forecast.plan.activities.has(pass) and heard < plan_minutes
  require pass.lane is :station(station) and forecast.plan.sky.is_low(station, heard)
  claim received_by_minute(forecast, pass)[heard] <= (pass.rate + 1) / 2
  claim possible_by_minute(forecast, pass)[heard] <= (pass.rate + 1) / 2

  no_pass_is_overfilled(forecast, pass)
  the_rate_follows_the_sky(forecast, pass, heard)
}

// A pass that has the radio could receive just that half while Mars is low, and all of its rate
// otherwise.
pub proof fn the_rate_follows_the_sky(forecast: Forecast, pass: Activity, heard: Minute) {
  require forecast.plan.activities.has(pass) and heard < plan_minutes

  spec sky = forecast.plan.sky
  claim if pass.lane is :station(station)
      and has_the_radio(forecast.plan, pass, heard - sky.light_time) {
    possible_by_minute(forecast, pass)[heard]
      == if sky.is_low(station, heard) { (pass.rate + 1) / 2 } else { Int(pass.rate) }
  }
}
