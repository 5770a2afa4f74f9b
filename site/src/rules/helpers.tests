import ./activity { Activity, Lane, Rate }
import ./plan { Plan }
import ./recorder { Instrument }
import ./sky { Sky, Station }
import ./timing { Span }

// Earth is hidden during minutes 100 to 120, 220 to 240, and so on.
pub const test_sky = Sky { light_time: 10, period: 120, blackout: 20 }

pub fn observation(
  id: Int,
  instrument: Instrument,
  start: Int,
  end: Int,
  rate: Rate = 10,
) -> Activity {
  Activity {
    id,
    lane: :instrument(instrument),
    name: "Target {id}",
    span: Span { start, end },
    rate,
  }
}

pub fn pass(id: Int, station: Station, start: Int, end: Int, rate: Rate = 10) -> Activity {
  Activity { id, lane: :station(station), name: "Pass {id}", span: Span { start, end }, rate }
}

pub fn plan_of(activities: [Activity]) -> Plan {
  var plan = Plan(test_sky)
  for activity in activities { expect plan.put(activity) }
  plan
}
