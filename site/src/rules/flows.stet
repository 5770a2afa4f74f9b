// Turns a plan's activities into a rate for each minute.
import ./activity { Activity, Rate }
import ./plan { Plan }
import ./recorder { Instrument }
import ./sky { Sky }
import ./timing { Minute, plan_minutes }

// Returns how much an instrument records during each minute.
pub fn inflow(plan: Plan, instrument: Instrument) -> List<Rate> {
  claim is_inflow(result, plan.activities, instrument)

  var rates = List.filled(plan_minutes, Rate(0))
  for observation in plan.activities {
    if observation.lane != :instrument(instrument) or observation.is_canceled { continue }
    rates[observation.span.start..observation.span.end].fill(observation.rate)
  }

  rates
}

pub spec fn is_inflow(rates: [Rate], activities: [Activity], instrument: Instrument) -> Bool {
  rates.size == plan_minutes and every minute in 0..plan_minutes {
    (every it in activities {
      if it.is_recording(instrument, minute) { rates[minute] == it.rate }
    }) and (rates[minute] == 0 or any it in activities { it.is_recording(instrument, minute) })
  }
}

// Whether this pass would receive what the orbiter sent during `minute`.
pub fn can_reach(sky: Sky, pass: Activity, minute: Minute) -> Bool {
  claim never panics

  pass.is_listening(minute + sky.light_time) and sky.is_clear(minute)
}

// The orbiter has one radio, so it sends to the fastest pass that it can reach. In a tie that's the
// one that was added first.
pub fn receiver(sky: Sky, passes: [Activity], minute: Minute) -> Size? {
  claim never panics
  claim match result {
    some(at) => at < passes.size and can_reach(sky, passes[at], minute) and every pass in passes {
      if can_reach(sky, pass, minute) { pass.rate <= passes[at].rate }
    }
    none => every pass in passes { not can_reach(sky, pass, minute) }
  }

  claim if result is some(at) {
    every earlier in 0..at {
      if can_reach(sky, passes[earlier], minute) { passes[earlier].rate < passes[at].rate }
    }
  }

  var fastest: Size? = none
  for at, pass in passes {
    if not can_reach(sky, pass, minute) { continue }
    if fastest is some(best) and passes[best].rate >= pass.rate { continue }
    fastest = at
  }

  fastest
}

// Returns how much the radio can send during each minute.
pub fn link(plan: Plan) -> List<Rate> {
  claim is_link(result, plan)

  passes = plan.passes()
  var rates = List<Rate>()
  for minute in 0..plan_minutes {
    invariant rates.size == minute

    rates.push(if receiver(plan.sky, passes, minute) is some(at) { passes[at].rate } else { 0 })
  }

  rates
}

pub spec fn is_link(rates: [Rate], plan: Plan) -> Bool {
  rates.size == plan_minutes
    and every minute in 0..plan_minutes { is_link_rate(rates[minute], plan, minute) }
}

// It's the rate of the fastest pass that can be reached, or 0 if none can.
pub spec fn is_link_rate(rate: Int, plan: Plan, minute: Minute) -> Bool {
  (every pass in plan.activities {
    if can_reach(plan.sky, pass, minute) { pass.rate <= rate }
  })
    and (rate == 0
      or any pass in plan.activities { can_reach(plan.sky, pass, minute) and pass.rate == rate })
}
