// What each pass receives.
import ./activity { Activity, max_rate }
import ./flows
import ./forecast { Forecast, the_link_is_used_in_full, totals_follow_the_recorder }
import ./plan { Plan }
import ./timing { Minute, Span, plan_minutes }

part credits

// How much a pass receives, how much it could have if the recorder never ran dry, and when the data
// is coming in at the station.
pub data Reception { received: Int, possible: Int, spans: List<Span> }

pub fn reception(forecast: Forecast, pass: Activity) -> Reception {
  spec incoming = received_by_minute(forecast, pass)
  spec offered = possible_by_minute(forecast, pass)
  claim never panics
  claim if forecast.plan.activities.has(pass) {
    result.received == incoming.sum()
      and result.possible == offered.sum()
      and every heard in 0..plan_minutes {
        (incoming[heard] > 0) == any span in result.spans { span.has(heard) }
      }
  }

  (sky, passes) = (forecast.plan.sky, forecast.plan.passes())
  in_contact = pass.span.runs_where(heard => {
    heard >= sky.light_time
      and flows.receiver(sky, passes, heard - sky.light_time) is some(at)
      and passes[at].id == pass.id
  })

  prove every heard in pass.span.start..pass.span.end {
    has_the_radio(forecast.plan, pass, heard - sky.light_time)
      == any span in in_contact { span.has(heard) }
  }

  proof timing.runs_are_few(in_contact, pass.span)

  var received = 0, possible = 0, spans = List<Span>()
  for at, span in in_contact {
    invariant 0 <= received <= possible <= max_rate * plan_minutes * at
    invariant received == timing.sum_during(in_contact[..at], incoming)
    invariant possible == timing.sum_during(in_contact[..at], offered)
    invariant every heard in 0..plan_minutes {
      (any it in spans { it.has(heard) })
        == (incoming[heard] > 0 and any it in in_contact[..at] { it.has(heard) })
    }

    prove span.has(span.start) and span.start >= sky.light_time
    spans.append(span.runs_where(heard => forecast.sent_during(heard - sky.light_time) > 0))
    spec earlier = (received, possible)
    for heard in span.start..span.end {
      invariant 0 <= received <= possible <= earlier.1 + max_rate * (heard - span.start)
      invariant received == earlier.0 + incoming[span.start..heard].sum()
      invariant possible == earlier.1 + offered[span.start..heard].sum()

      received += forecast.sent_during(heard - sky.light_time)
      possible += forecast.link[heard - sky.light_time]
    }
  }

  proof if forecast.plan.activities.has(pass) {
    heard_only_during_the_pass(forecast.plan, pass)
    timing.nothing_is_outside(in_contact, plan_minutes, incoming)
    timing.nothing_is_outside(in_contact, plan_minutes, offered)
  }

  Reception { received, possible, spans }
}
