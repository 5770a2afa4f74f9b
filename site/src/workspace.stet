// The plan that's being worked on.
import ./scenarios { Scenario }

pub var plan = Scenario.busy.plan()
