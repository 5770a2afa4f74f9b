// Finding the one new pass that gets an observation home in time.
import ./activity { Activity, Rate }
import ./forecast { Forecast }
import ./plan { Plan }
import ./sky { Station }
import ./timing { Minute, Span, plan_minutes }
import ./verdict { Verdict }

// An offered pass starts and ends on a multiple of this many minutes.
const step = 10

// A pass's times, and the verdict that the plan would have with it.
pub data Offer { span: Span, verdict: Verdict }

// Whether the observation loses data, leaves some aboard or is late.
pub fn is_needed(forecast: Forecast, observation: Activity) -> Bool {
  not observation.is_pass()
    and not observation.is_canceled
    and not is_in_time(forecast, observation)
}

fn is_in_time(forecast: Forecast, observation: Activity) -> Bool {
  due: Minute = observation.needed_by else plan_minutes
  forecast.ledger(observation, due).delivered == observation.rate * observation.span.minutes()
}

// A station is left out if no single pass there will do.
pub fn offers(plan: Plan, observation: Activity, rate: Rate) -> Map<Station, Offer> {
  require rate > 0

  forecast = Forecast(plan)
  var found = Map<Station, Offer>()
  for station in Station.all {
    if offer(forecast, observation, station, rate) is some(best) { found[station] = best }
  }

  found
}

// Returns the shortest pass that a station can add to get the observation home in time, and the
// earliest of those. It's none if no single pass will do.
pub fn offer(forecast: Forecast, observation: Activity, station: Station, rate: Rate) -> Offer? {
  require rate > 0

  pass = Activity {
    id: forecast.plan.unused_id(),
    lane: :station(station),
    name: "",
    span: Span { start: 0, end: step },
    rate,
  }

  // A pass never does better for being cut short. So each start needs to try only its longest pass
  // that would beat the best so far, and then shorter ones until one fails.
  var best: Span? = none
  for start in 0..plan_minutes by step {
    var end = latest_end(forecast.plan, station, start)
    if best is some(found) { end = min(end, start + found.minutes() - step) }
    while end > start and will_do(forecast, observation, pass, Span { start, end }) {
      best = Span { start, end }
      end -= step
    }
  }

  span = try best
  Offer { span, verdict: Verdict.of(forecast.with_pass(Activity { ..pass, span })) }
}

fn will_do(forecast: Forecast, observation: Activity, pass: Activity, span: Span) -> Bool {
  is_in_time(forecast.with_pass(Activity { ..pass, span }), observation)
}

// Returns the last step before Mars sets or the lane is taken, which is `start` if there's no room.
fn latest_end(plan: Plan, station: Station, start: Minute) -> Minute {
  var taken_from = plan_minutes
  for it in plan.activities {
    if it.lane == :station(station) and it.span.end > start {
      taken_from = min(taken_from, it.span.start)
    }
  }

  var end = start
  while end < taken_from and station.sees_mars(end) { end += 1 }
  end / step * step
}
