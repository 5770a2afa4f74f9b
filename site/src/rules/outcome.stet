// How things end for an observation.
import ./activity { Activity }
import ./forecast { Forecast }
import ./ledger { Ledger }
import ./timing { Minute, plan_minutes }

// An observation's ledger when the plan ends, and when its data had all reached Earth.
pub data Outcome { ledger: Ledger, arrival: Minute? }

pub fn Outcome.new(forecast: Forecast, observation: Activity) -> Outcome {
  Outcome {
    ledger: forecast.ledger(observation, plan_minutes),
    arrival: forecast.arrival(observation),
  }
}
