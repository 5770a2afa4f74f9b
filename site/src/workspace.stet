// The plan that's being worked on.
import ./rules/events
import ./rules/forecast { Forecast }
import ./scenarios { Scenario }

pub var plan = Scenario.busy.plan()
pub live forecast = Forecast(@plan)
pub live overflows = events.overflows(@forecast)
