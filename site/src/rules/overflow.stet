// When observations lose data, and how much.
import ./activity { Activity }
import ./forecast { Forecast, totals_add_up }
import ./ledger { Place }
import ./recorder { Instrument }
import ./timing { Span, plan_minutes }

// An unbroken stretch in which one observation loses data.
pub data Overflow { observation: Activity, instrument: Instrument, span: Span, lost: Int }

// Returns them all, earliest first.
pub fn overflows(forecast: Forecast) -> List<Overflow> {
  claim never panics
  claim result.sum(it => it.lost) == forecast.total(plan_minutes).lost
  claim every it in result { is_real(it, forecast) }
  claim every activity in forecast.plan.activities { are_all_listed(activity, result, forecast) }
  claim every at in 1..result.size { result[at - 1].span.start <= result[at].span.start }

  spec activities = forecast.plan.activities
  var found = List<Overflow>()
  for at, activity in forecast.plan.activities {
    invariant found.sum(it => it.lost)
      == activities[..at].sum(it => Place.lost.amount_in(forecast.ledger(it, plan_minutes)))
    invariant every done in activities[..at] { are_all_listed(done, found, forecast) }

    found.append(overflows_of(forecast, activity))
  }

  proof totals_add_up(forecast, :lost, plan_minutes)
  found.sorted_by(it => it.span.start)
}

fn overflows_of(forecast: Forecast, observation: Activity) -> List<Overflow> {
  proved require forecast.plan.activities.has(observation)
  claim result.sum(it => it.lost) == forecast.ledger(observation, plan_minutes).lost
  claim every it in result { it.observation == observation and is_real(it, forecast) }
  claim are_all_listed(observation, result, forecast)

  :instrument(instrument) = observation.lane else return []
  history = forecast.history(instrument)
  spans = observation.span.runs_where(minute => history.lost_during(minute) > 0)
  proof timing.runs_add_up(spans, observation.span, history.tallies.map(it => Int(it.lost)))
  spans.map(span => {
    lost = history.tallies[span.end].lost - history.tallies[span.start].lost
    Overflow { observation, instrument, span, lost }
  })
}

// The observation loses data in every minute of the overflow, and not in those just outside it.
spec fn is_real(overflow: Overflow, forecast: Forecast) -> Bool {
  Overflow { observation, instrument, span, lost } = overflow
  history = forecast.history(instrument)
  forecast.plan.activities.has(observation)
    and observation.lane == :instrument(instrument)
    and observation.span.start <= span.start < span.end <= observation.span.end
    and lost == history.tallies[span.end].lost - history.tallies[span.start].lost
    and (every minute in span.start..span.end { history.lost_during(minute) > 0 })
    and (span.start == observation.span.start or history.lost_during(span.start - 1) == 0)
    and (span.end == observation.span.end or history.lost_during(span.end) == 0)
}

// Each minute in which the observation loses data is in one of its overflows.
spec fn are_all_listed(observation: Activity, listed: [Overflow], forecast: Forecast) -> Bool {
  :instrument(instrument) = observation.lane else return true
  every minute in observation.span.start..observation.span.end {
    if forecast.history(instrument).lost_during(minute) > 0 {
      any it in listed { it.observation == observation and it.span.has(minute) }
    }
  }
}
