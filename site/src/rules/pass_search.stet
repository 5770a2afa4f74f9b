// The search behind "Find a pass", for the one new pass that gets an observation home in time.
import ./activity { Activity, Rate }
import ./deadlines { is_home_by, met_means_landed, standing }
import ./forecast {
  Forecast, arrives_when_it_is_home, every_megabit_is_accounted_for, nothing_ends_in_flight,
}
import ./plan { Plan }
import ./sky { Station }
import ./slower_link { has_slower_link, same_link_same_histories, slower_link_never_helps }
import ./timing { Minute, Span, plan_minutes }
import ./verdict { Verdict }

part pass_search_proofs

// An offered pass starts and ends on a multiple of this many minutes.
const step = 10

// A pass's times, and the verdict that the plan would have with it.
pub data Offer { span: Span, verdict: Verdict }

// Whether the observation loses data, leaves some aboard or is late.
pub fn is_needed(forecast: Forecast, observation: Activity) -> Bool {
  not observation.is_pass()
    and not observation.is_canceled
    and not is_in_time(forecast, observation)
}

fn is_in_time(forecast: Forecast, observation: Activity) -> Bool {
  due: Minute = observation.needed_by else plan_minutes
  forecast.ledger(observation, due).delivered == observation.rate * observation.span.minutes()
}

// A station is left out if no single pass there will do.
pub fn offers(plan: Plan, observation: Activity, rate: Rate) -> Map<Station, Offer> {
  require rate > 0 and plan.activities.has(observation) and not observation.is_pass()
  claim every station: Station {
    result.get(station) == offer(Forecast(plan), observation, station, rate)
  }

  forecast = Forecast(plan)
  var found = Map<Station, Offer>()
  for station in Station.all {
    if offer(forecast, observation, station, rate) is some(best) { found[station] = best }
  }

  found
}

// Returns the shortest pass that a station can add to get the observation home in time, and the
// earliest of those. It's none if no single pass will do.
pub fn offer(forecast: Forecast, observation: Activity, station: Station, rate: Rate) -> Offer? {
  require rate > 0 and forecast.plan.activities.has(observation) and not observation.is_pass()
  claim if result is some(best) {
    is_allowed(forecast.plan, station, best.span) and any booked: Forecast {
      is_booking(booked.plan, forecast.plan, station, best.span, rate)
        and is_home_in_time(booked, observation)
        and best.verdict == Verdict.of(booked)
    }
  }

  claim every span: Span {
    if would_do(forecast.plan, observation, station, span, rate) { is_as_good(result?.span, span) }
  }

  pass = Activity {
    id: forecast.plan.unused_id(),
    lane: :station(station),
    name: "",
    span: Span { start: 0, end: step },
    rate,
  }

  // A pass never does better for being cut short. So each start needs to try only its longest pass
  // that would beat the best so far, and then shorter ones until one fails.
  var best: Span? = none
  for start in 0..plan_minutes by step {
    invariant if best is some(found) {
      found.start < start
        and is_allowed(forecast.plan, station, found)
        and will_do(forecast, observation, pass, found)
    }

    invariant every span: Span {
      if span.start < start and would_do(forecast.plan, observation, station, span, rate) {
        is_as_good(best, span)
      }
    }

    var end = latest_end(forecast.plan, station, start)
    if best is some(found) { end = min(end, start + found.minutes() - step) }
    while end > start and will_do(forecast, observation, pass, Span { start, end }) {
      invariant end == start or is_allowed(forecast.plan, station, Span { start, end })
      invariant if best is some(found) {
        found.start <= start
          and end - start < found.minutes()
          and is_allowed(forecast.plan, station, found)
          and will_do(forecast, observation, pass, found)
      }

      invariant every span: Span {
        if (span.start < start or (span.start == start and span.end > end))
            and would_do(forecast.plan, observation, station, span, rate) {
          is_as_good(best, span)
        }
      }

      best = Span { start, end }
      end -= step
    }

    prove every span: Span {
      if span.start == start and span.end <= end {
        not would_do(forecast.plan, observation, station, span, rate)
      }
    } by {
      if end > start and span.start == start and span.end <= end {
        no_part_would_do(
          forecast.with_pass(Activity { ..pass, span: Span { start, end } }),
          forecast.plan,
          observation,
          station,
          Span { start, end },
          span,
          rate,
        )
      }
    }
  }

  span = try best
  Offer { span, verdict: Verdict.of(forecast.with_pass(Activity { ..pass, span })) }
}

fn will_do(forecast: Forecast, observation: Activity, pass: Activity, span: Span) -> Bool {
  proved require pass.lane is :station(station) and is_allowed(forecast.plan, station, span)
  proved require every it in forecast.plan.activities { it.id != pass.id }

  is_in_time(forecast.with_pass(Activity { ..pass, span }), observation)
}

// Returns the last step before Mars sets or the lane is taken, which is `start` if there's no room.
fn latest_end(plan: Plan, station: Station, start: Minute) -> Minute {
  proved require start % step == 0
  claim result >= start and result % step == 0
  claim every span: Span {
    if span.start == start {
      is_allowed(plan, station, span) == (start < span.end <= result and span.end % step == 0)
    }
  }

  var taken_from = plan_minutes
  for it in plan.activities {
    if it.lane == :station(station) and it.span.end > start {
      taken_from = min(taken_from, it.span.start)
    }
  }

  var end = start
  while end < taken_from and station.sees_mars(end) {
    invariant start <= end <= max(start, taken_from)
    invariant every minute in start..end { station.sees_mars(minute) }

    end += 1
  }

  end / step * step
}
