import ./activity { Activity, Deadline, Lane, Rate }
import ./plan { Plan }
import ./recorder { Instrument }
import ./sky { LowSky, Sky, Station }
import ./timing { Span }

// Earth is hidden during minutes 100 to 120, 220 to 240, and so on.
pub const test_sky = Sky { light_time: 10, period: 120, blackout: 20 }

pub fn observation(
  id: Int,
  instrument: Instrument,
  start: Int,
  end: Int,
  rate: Rate = 10,
) -> Activity {
  Activity {
    id,
    lane: :instrument(instrument),
    name: "Target {id}",
    span: Span { start, end },
    rate,
  }
}

pub fn pass(id: Int, station: Station, start: Int, end: Int, rate: Rate = 10) -> Activity {
  Activity { id, lane: :station(station), name: "Pass {id}", span: Span { start, end }, rate }
}

pub fn needed_by(activity: Activity, deadline: Deadline) -> Activity {
  Activity { ..activity, needed_by: deadline }
}

pub fn plan_of(activities: [Activity]) -> Plan {
  var plan = Plan(test_sky)
  for activity in activities { expect plan.put(activity) }
  plan
}

pub fn with_low_sky(take plan: Plan, minutes: LowSky) -> Plan {
  plan.sky.low_sky = minutes
  plan
}

// A generated activity. These are packed into the first day, and are fast enough to overflow, so
// that they compete for the recorder and the link.
pub data Sketch { lane: Lane, start: u8, length: u8, rate: u8 }

pub fn sketched_plan(sky: Sky, sketches: [Sketch]) -> Plan {
  var plan =
    plan_of([observation(1, :radar, 0, 300, rate: 30), pass(2, :goldstone, 480, 800, rate: 25)])
  plan.sky = sky
  for sketch in sketches {
    start = Int(sketch.start) * 5
    span = Span { start, end: start + 10 + Int(sketch.length) * 2 }
    _ = plan.put(Activity {
      id: plan.unused_id(),
      lane: sketch.lane,
      name: "",
      span,
      rate: Int(sketch.rate) + 1,
    })
  }

  plan
}
