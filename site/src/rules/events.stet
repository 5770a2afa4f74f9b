// The things in a forecast that are worth pointing out.
import ./activity { Activity }
import ./flows
import ./forecast { Forecast }
import ./recorder { Instrument }
import ./timing { Span }

// An unbroken stretch in which one observation loses data.
pub data Overflow { observation: Activity, instrument: Instrument, span: Span, lost: Int }

// Returns them all, earliest first.
pub fn overflows(forecast: Forecast) -> List<Overflow> {
  var found = List<Overflow>()
  for observation in forecast.plan.activities {
    :instrument(instrument) = observation.lane else continue
    history = forecast.history(instrument)
    for span in observation.span.runs_where(minute => history.lost_during(minute) > 0) {
      lost = history.tallies[span.end].lost - history.tallies[span.start].lost
      found.push(Overflow { observation, instrument, span, lost })
    }
  }

  found.sorted_by(it => it.span.start)
}

// How much a pass receives, how much it could have if the recorder never ran dry, and when the data
// is coming in at the station.
pub data Reception { received: Int, possible: Int, spans: List<Span> }

pub fn reception(forecast: Forecast, pass: Activity) -> Reception {
  (sky, passes) = (forecast.plan.sky, forecast.plan.passes())
  in_contact = pass.span.runs_where(heard => {
    heard >= sky.light_time
      and flows.receiver(sky, passes, heard - sky.light_time) is some(at)
      and passes[at].id == pass.id
  })

  var received = 0, possible = 0, spans = List<Span>()
  for span in in_contact {
    spans.append(span.runs_where(heard => forecast.sent_during(heard - sky.light_time) > 0))
    for heard in span.start..span.end {
      received += forecast.sent_during(heard - sky.light_time)
      possible += forecast.link[heard - sky.light_time]
    }
  }

  Reception { received, possible, spans }
}
