// Turns a plan's activities into a rate for each minute.
import ./activity { Activity, Rate }
import ./plan { Plan }
import ./recorder { Instrument }
import ./sky { Sky }
import ./timing { Minute, plan_minutes }

// Returns how much an instrument records during each minute.
pub fn inflow(plan: Plan, instrument: Instrument) -> List<Rate> {
  claim is_inflow(result, plan.activities, instrument)

  var rates = List.filled(plan_minutes, Rate(0))
  for observation in plan.activities {
    if observation.lane != :instrument(instrument) or observation.is_canceled { continue }
    rates[observation.span.start..observation.span.end].fill(observation.rate)
  }

  rates
}

pub spec fn is_inflow(rates: [Rate], activities: [Activity], instrument: Instrument) -> Bool {
  rates.size == plan_minutes and every minute in 0..plan_minutes {
    (every it in activities {
      if it.is_recording(instrument, minute) { rates[minute] == it.rate }
    }) and (rates[minute] == 0 or any it in activities { it.is_recording(instrument, minute) })
  }
}

// Whether this pass would receive what the orbiter sent during `minute`.
pub fn can_reach(sky: Sky, pass: Activity, minute: Minute) -> Bool {
  claim never panics

  pass.is_listening(minute + sky.light_time) and sky.is_clear(minute)
}

// How fast this pass could take what the orbiter sent during `minute`. That's half its rate,
// rounded up, if Mars is low when the signal arrives.
pub fn rate_at(sky: Sky, pass: Activity, minute: Minute) -> Rate {
  claim never panics

  is_low = pass.lane is :station(station) and sky.is_low(station, minute + sky.light_time)
  if is_low { pass.rate.ceil_div(2) } else { pass.rate }
}

// The orbiter has one radio, so it sends to the pass that's fastest in that minute, of those that
// it can reach. In a tie that's the one that was added first.
pub fn receiver(sky: Sky, passes: [Activity], minute: Minute) -> Size? {
  claim never panics
  claim match result {
    some(at) => at < passes.size and can_reach(sky, passes[at], minute) and every pass in passes {
      if can_reach(sky, pass, minute) {
        rate_at(sky, pass, minute) <= rate_at(sky, passes[at], minute)
      }
    }
    none => every pass in passes { not can_reach(sky, pass, minute) }
  }

  claim if result is some(at) {
    every earlier in 0..at {
      if can_reach(sky, passes[earlier], minute) {
        rate_at(sky, passes[earlier], minute) < rate_at(sky, passes[at], minute)
      }
    }
  }

  var fastest: Size? = none
  for at, pass in passes {
    if not can_reach(sky, pass, minute) { continue }
    if fastest is some(best) and rate_at(sky, passes[best], minute) >= rate_at(sky, pass, minute) {
      continue
    }

    fastest = at
  }

  fastest
}

// Returns how much the radio can send during each minute.
pub fn link(plan: Plan) -> List<Rate> {
  claim is_link(result, plan)

  passes = plan.passes()
  var rates = List<Rate>()
  for minute in 0..plan_minutes {
    invariant rates.size == minute

    fastest = receiver(plan.sky, passes, minute)
    rates.push(if fastest is some(at) { rate_at(plan.sky, passes[at], minute) } else { 0 })
  }

  rates
}

pub spec fn is_link(rates: [Rate], plan: Plan) -> Bool {
  rates.size == plan_minutes
    and every minute in 0..plan_minutes { is_link_rate(rates[minute], plan, minute) }
}

// It's the best rate in that minute of any pass that can be reached, or 0 if none can.
pub spec fn is_link_rate(rate: Int, plan: Plan, minute: Minute) -> Bool {
  (every pass in plan.activities {
    if can_reach(plan.sky, pass, minute) { rate_at(plan.sky, pass, minute) <= rate }
  })
    and (rate == 0 or any pass in plan.activities {
      can_reach(plan.sky, pass, minute) and rate_at(plan.sky, pass, minute) == rate
    })
}

// With no low sky, only the rates that were typed decide how fast the radio sends, and to whom.
pub proof fn no_low_sky_changes_nothing(plan: Plan, rate: Rate, minute: Minute) {
  require plan.sky.low_sky == 0

  spec passes = plan.activities.filter(it => it.lane is :station(_))
  claim is_link_rate(rate, plan, minute)
    == ((every pass in plan.activities {
      if can_reach(plan.sky, pass, minute) { pass.rate <= rate }
    })
      and (rate == 0
        or any pass in plan.activities { can_reach(plan.sky, pass, minute) and pass.rate == rate }))
  claim if receiver(plan.sky, passes, minute) is some(at) {
    every other, pass in passes {
      if can_reach(plan.sky, pass, minute) {
        pass.rate < passes[at].rate or (pass.rate == passes[at].rate and other >= at)
      }
    }
  }
}
