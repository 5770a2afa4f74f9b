import ../rules/flows
import ../rules/forecast { Forecast }
import ../rules/recorder { Instrument }
import ../rules/timing { Minute, plan_minutes }

// Says what the radio does during this minute, or why it's silent.
pub fn caption(forecast: Forecast, now: Minute) -> Text {
  (sky, passes) = (forecast.plan.sky, forecast.plan.passes())
  if now == plan_minutes { return "The plan has ended" }
  if not sky.is_clear(now) { return "Mars is blocking the signal" }
  at = flows.receiver(sky, passes, now) else return "No station would hear a signal sent now"
  station = passes[at].lane.label()
  sender = main_sender(forecast, now) else return "There's nothing to send to {station}"
  "Sending {sender.name} data to {station}"
}

// Returns the instrument that has the most data sent during this minute.
pub fn main_sender(forecast: Forecast, minute: Int) -> Instrument? {
  if forecast.sent_during(minute) == 0 { return none }
  Instrument.all.max_by(it => forecast.history(it).sent_during(minute))
}
