// The things in a forecast that are worth pointing out.
import ./activity { Activity, max_rate }
import ./flows
import ./forecast { Forecast, the_link_is_used_in_full, totals_add_up, totals_follow_the_recorder }
import ./ledger { Place }
import ./recorder { Instrument }
import ./plan { Plan }
import ./timing { Minute, Span, plan_minutes }

part credits

// An unbroken stretch in which one observation loses data.
pub data Overflow { observation: Activity, instrument: Instrument, span: Span, lost: Int }

// Returns them all, earliest first.
pub fn overflows(forecast: Forecast) -> List<Overflow> {
  claim never panics
  claim result.sum(it => it.lost) == forecast.total(plan_minutes).lost
  claim every it in result { is_real(it, forecast) }
  claim every activity in forecast.plan.activities { are_all_listed(activity, result, forecast) }
  claim every at in 1..result.size { result[at - 1].span.start <= result[at].span.start }

  spec activities = forecast.plan.activities
  var found = List<Overflow>()
  for at, activity in forecast.plan.activities {
    invariant found.sum(it => it.lost)
      == activities[..at].sum(it => Place.lost.amount_in(forecast.ledger(it, plan_minutes)))
    invariant every done in activities[..at] { are_all_listed(done, found, forecast) }

    found.append(overflows_of(forecast, activity))
  }

  proof totals_add_up(forecast, :lost, plan_minutes)
  found.sorted_by(it => it.span.start)
}

fn overflows_of(forecast: Forecast, observation: Activity) -> List<Overflow> {
  proved require forecast.plan.activities.has(observation)
  claim result.sum(it => it.lost) == forecast.ledger(observation, plan_minutes).lost
  claim every it in result { it.observation == observation and is_real(it, forecast) }
  claim are_all_listed(observation, result, forecast)

  :instrument(instrument) = observation.lane else return []
  history = forecast.history(instrument)
  spans = observation.span.runs_where(minute => history.lost_during(minute) > 0)
  proof timing.runs_add_up(spans, observation.span, history.tallies.map(it => Int(it.lost)))
  spans.map(span => {
    lost = history.tallies[span.end].lost - history.tallies[span.start].lost
    Overflow { observation, instrument, span, lost }
  })
}

// The observation loses data in every minute of the overflow, and not in those just outside it.
spec fn is_real(overflow: Overflow, forecast: Forecast) -> Bool {
  Overflow { observation, instrument, span, lost } = overflow
  history = forecast.history(instrument)
  forecast.plan.activities.has(observation)
    and observation.lane == :instrument(instrument)
    and observation.span.start <= span.start < span.end <= observation.span.end
    and lost == history.tallies[span.end].lost - history.tallies[span.start].lost
    and (every minute in span.start..span.end { history.lost_during(minute) > 0 })
    and (span.start == observation.span.start or history.lost_during(span.start - 1) == 0)
    and (span.end == observation.span.end or history.lost_during(span.end) == 0)
}

// Each minute in which the observation loses data is in one of its overflows.
spec fn are_all_listed(observation: Activity, listed: [Overflow], forecast: Forecast) -> Bool {
  :instrument(instrument) = observation.lane else return true
  every minute in observation.span.start..observation.span.end {
    if forecast.history(instrument).lost_during(minute) > 0 {
      any it in listed { it.observation == observation and it.span.has(minute) }
    }
  }
}

// How much a pass receives, how much it could have if the recorder never ran dry, and when the data
// is coming in at the station.
pub data Reception { received: Int, possible: Int, spans: List<Span> }

pub fn reception(forecast: Forecast, pass: Activity) -> Reception {
  spec incoming = received_by_minute(forecast, pass)
  spec offered = possible_by_minute(forecast, pass)
  claim never panics
  claim if forecast.plan.activities.has(pass) {
    result.received == incoming.sum()
      and result.possible == offered.sum()
      and every heard in 0..plan_minutes {
        (incoming[heard] > 0) == any span in result.spans { span.has(heard) }
      }
  }

  (sky, passes) = (forecast.plan.sky, forecast.plan.passes())
  in_contact = pass.span.runs_where(heard => {
    heard >= sky.light_time
      and flows.receiver(sky, passes, heard - sky.light_time) is some(at)
      and passes[at].id == pass.id
  })

  prove every heard in pass.span.start..pass.span.end {
    has_the_radio(forecast.plan, pass, heard - sky.light_time)
      == any span in in_contact { span.has(heard) }
  }

  proof timing.runs_are_few(in_contact, pass.span)

  var received = 0, possible = 0, spans = List<Span>()
  for at, span in in_contact {
    invariant 0 <= received <= possible <= max_rate * plan_minutes * at
    invariant received == timing.sum_during(in_contact[..at], incoming)
    invariant possible == timing.sum_during(in_contact[..at], offered)
    invariant every heard in 0..plan_minutes {
      (any it in spans { it.has(heard) })
        == (incoming[heard] > 0 and any it in in_contact[..at] { it.has(heard) })
    }

    prove span.has(span.start) and span.start >= sky.light_time
    spans.append(span.runs_where(heard => forecast.sent_during(heard - sky.light_time) > 0))
    spec earlier = (received, possible)
    for heard in span.start..span.end {
      invariant 0 <= received <= possible <= earlier.1 + max_rate * (heard - span.start)
      invariant received == earlier.0 + incoming[span.start..heard].sum()
      invariant possible == earlier.1 + offered[span.start..heard].sum()

      received += forecast.sent_during(heard - sky.light_time)
      possible += forecast.link[heard - sky.light_time]
    }
  }

  proof if forecast.plan.activities.has(pass) {
    heard_only_during_the_pass(forecast.plan, pass)
    timing.nothing_is_outside(in_contact, plan_minutes, incoming)
    timing.nothing_is_outside(in_contact, plan_minutes, offered)
  }

  Reception { received, possible, spans }
}
