// The page's rules, stated in a planner's terms and proved for the forecast of every plan.
part of forecast

// At any moment, each megabit that an observation has recorded is delivered, in flight, still
// stored or reported lost.
pub proof fn every_megabit_is_accounted_for(
  forecast: Forecast,
  observation: Activity,
  now: Minute,
) {
  require forecast.plan.activities.has(observation) and observation.lane is :instrument(_)

  spec rate = if observation.is_canceled { 0 } else { Int(observation.rate) }
  spec from = min(observation.span.start, now)
  spec to = min(observation.span.end, now)
  spec account = forecast.ledger(observation, now)
  claim account.recorded() == rate * (to - from)
  claim account.delivered + account.in_flight + account.stored + account.lost == rate * (to - from)

  if observation.lane is :instrument(instrument) {
    spec inflow = forecast.history(instrument).inflow
    prove every minute in from..to { inflow[minute] == rate }
  }
}

// Data is sent only when the orbiter has a clear view, and a station will be listening when it
// arrives. This spells out what listening means, so that it doesn't depend on the code's own test.
pub proof fn nothing_is_sent_unheard(forecast: Forecast, history: History, minute: Minute) {
  require forecast.histories.has(history) and minute < plan_minutes
  require history.sent_during(minute) > 0

  spec sky = forecast.plan.sky
  spec arrives = minute + sky.light_time
  claim minute % sky.period < sky.period - sky.blackout
  claim any pass in forecast.plan.activities {
    pass.lane is :station(station)
      and not pass.is_canceled
      and pass.span.start <= arrives < pass.span.end
      and station.sees_mars(arrives)
  }

  if forecast.histories.find(history) is some(rank) {
    earlier_ranks_take_their_fill(forecast, rank, minute)
  }

  // Something was sent, so the link was open, and it's open only when a pass can be reached.
  prove forecast.link[minute] > 0
}

// The other way round, a pass that's under way is never overlooked. While Mars is low, it counts
// for half its rate.
pub proof fn no_pass_is_overlooked(forecast: Forecast, pass: Activity, minute: Minute) {
  require forecast.plan.activities.has(pass) and not pass.is_canceled and minute < plan_minutes

  spec sky = forecast.plan.sky
  spec arrives = minute + sky.light_time
  claim if minute % sky.period < sky.period - sky.blackout
      and pass.span.start <= arrives < pass.span.end
      and pass.lane is :station(station)
      and station.sees_mars(arrives) {
    forecast.link[minute] * (if sky.is_low(station, arrives) { 2 } else { 1 }) >= pass.rate
  }
}

// The radio sends as much as the link allows, and never more, unless the recorder runs out.
pub proof fn the_link_is_used_in_full(forecast: Forecast, minute: Minute) {
  require minute < plan_minutes

  spec stored = forecast.histories.sum(it => it.tallies[minute].stored())
  claim forecast.histories.sum(it => it.sent_during(minute))
    == min(stored, Int(forecast.link[minute]))

  earlier_ranks_take_their_fill(forecast, forecast.histories.size, minute)
}

// A partition gets the radio only if all those above it send everything that they had.
pub proof fn priority_is_kept(forecast: Forecast, higher: Size, lower: Size, minute: Minute) {
  require higher < lower < forecast.histories.size and minute < plan_minutes
  require forecast.histories[lower].sent_during(minute) > 0

  spec ahead = forecast.histories[higher]
  claim ahead.sent_during(minute) == ahead.tallies[minute].stored()
}

// An observation has arrived by `now` just when some of it wasn't lost, and all of that has been
// delivered. So one with no arrival time has data left aboard, or lost it all, or recorded nothing.
pub proof fn arrives_when_it_is_home(forecast: Forecast, observation: Activity, now: Minute) {
  spec ending = forecast.ledger(observation, plan_minutes)
  spec kept = ending.recorded() - ending.lost
  spec delivered = forecast.ledger(observation, now).delivered
  claim delivered <= kept
  claim (forecast.arrival(observation) is some(moment) and moment <= now)
    == (kept > 0 and delivered == kept)

  if observation.lane is :instrument(instrument) {
    spec history = forecast.history(instrument)
    spec span = observation.span
    ledger.arrival_is_exact(history, span, now, forecast.plan.sky.light_time)
    ledger.totals_grow(history, min(span.end, now), span.end)
  }
}

// An observation never reaches Earth ahead of an earlier one by the same instrument.
pub proof fn nothing_overtakes(forecast: Forecast, earlier: Activity, later: Activity) {
  require earlier.lane == later.lane and earlier.span.end <= later.span.start
  claim if forecast.arrival(later) is some(moment) {
    forecast.ledger(earlier, moment).stored == 0 and forecast.ledger(earlier, moment).in_flight == 0
  }

  if later.lane is :instrument(instrument) and forecast.arrival(later) is some(moment) {
    spec history = forecast.history(instrument)
    ledger.arrival_is_exact(history, later.span, moment, forecast.plan.sky.light_time)
    ledger.oldest_goes_first(
      history, earlier.span, later.span, moment, forecast.plan.sky.light_time,
    )
  }
}

// An observation's figures come from its own partition and the plan's light time, so all that's
// proved in ledger.stet is true of them.
pub proof fn ledgers_follow_the_plan(
  forecast: Forecast,
  observation: Activity,
  rank: Size,
  now: Minute,
) {
  require rank < forecast.histories.size
  require observation.lane is :instrument(instrument)
    and forecast.plan.recorder.rank(instrument) == rank

  spec history = forecast.histories[rank]
  spec light_time = forecast.plan.sky.light_time
  claim forecast.ledger(observation, now) == Ledger.at(history, observation.span, now, light_time)
  claim forecast.arrival(observation) == arrival(history, observation.span, light_time)
}

proof fn earlier_ranks_take_their_fill(forecast: Forecast, rank: Size, minute: Minute) {
  require rank <= forecast.histories.size and minute < plan_minutes

  spec stored = forecast.histories[..rank].sum(it => it.tallies[minute].stored())
  spec sent = forecast.histories[..rank].sum(it => it.sent_during(minute))
  claim stored >= 0 and sent == min(stored, Int(forecast.link[minute]))
  claim offer(forecast.histories, forecast.link, rank, minute) == forecast.link[minute] - sent

  decreases rank

  if rank > 0 { earlier_ranks_take_their_fill(forecast, rank - 1, minute) }
}
