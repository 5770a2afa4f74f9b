// The plans that someone can start from. The places are real, and the numbers are not.
import ./rules/activity { Activity, Lane, Rate }
import ./rules/plan { Plan }
import ./rules/sky { Sky }
import ./rules/timing { Span, minutes_per_day }

pub table Scenario | label: Str {
  busy             | "Three busy days"
  far              | "Mars at its farthest"
  blank            | "A blank plan"
}

const usual_sky = Sky { light_time: 14, period: 210, blackout: 50 }

pub fn Scenario.plan(self) -> Plan {
  match self {
    :busy => plan_with(usual_sky, observations() + passes())
    :far => plan_with(Sky { ..usual_sky, light_time: 22 }, observations() + passes().map(halved))
    :blank => Plan(usual_sky)
  }
}

// Whether replacing the present plan would take away one that the planner made.
pub fn would_lose_work(present: Plan, incoming: Plan) -> Bool {
  present != incoming and not Scenario.all.any(it => it.plan() == present)
}

fn halved(pass: Activity) -> Activity { Activity { ..pass, rate: pass.rate / 2 } }

fn observations() -> List<Activity> {
  [
    entry(:instrument(:camera), "Jezero delta", at(1, 1), 120, 40),
    entry(:instrument(:camera), "Olympus Mons", at(1, 11), 150, 40),
    entry(:instrument(:camera), "Gale crater", at(1, 23), 150, 40),
    entry(:instrument(:camera), "Valles Marineris", at(2, 6), 180, 40),
    entry(:instrument(:camera), "Polar avalanche", at(2, 18), 120, 40),
    entry(:instrument(:camera), "Hellas dunes", at(3, 11), 120, 40),
    entry(:instrument(:spectrometer), "Nili Fossae", at(1, 3), 150, 20),
    entry(:instrument(:spectrometer), "Mawrth clays", at(1, 14), 120, 20),
    entry(:instrument(:spectrometer), "Oxia Planum", at(2, 3), 180, 20),
    entry(:instrument(:spectrometer), "Aram Chaos", at(3, 1), 180, 20),
    entry(:instrument(:spectrometer), "Syrtis Major", at(3, 14), 150, 20),
    entry(:instrument(:radar), "North polar cap", at(1, 7), 180, 15),
    entry(:instrument(:radar), "Utopia ice", at(2, 1), 210, 15),
    entry(:instrument(:radar), "Medusae Fossae", at(2, 20), 210, 15),
    entry(:instrument(:radar), "Korolev ice", at(3, 12), 180, 15),
    entry(:instrument(:weather), "Cloud survey", at(1, 0), 720, 3),
    entry(:instrument(:weather), "Dust storm watch", at(1, 22), 840, 3),
    entry(:instrument(:weather), "Night frost", at(2, 22), 660, 3),
  ]
}

fn passes() -> List<Activity> {
  [
    entry(:station(:madrid), "Pass 1", at(1, 5), 300, 40),
    entry(:station(:canberra), "Pass 2", at(1, 17), 300, 40),
    entry(:station(:goldstone), "Pass 3", at(2, 10), 360, 80),
    entry(:station(:canberra), "Pass 4", at(2, 20), 270, 40),
    entry(:station(:madrid), "Pass 5", at(3, 6), 300, 40),
    entry(:station(:canberra), "Pass 6", at(3, 18), 270, 80),
  ]
}

fn at(day: Int, hour: Int) -> Int { (day - 1) * minutes_per_day + hour * 60 }

// An entry gets its id when it's put in a plan.
fn entry(lane: Lane, name: Str, start: Int, minutes: Int, rate: Rate) -> Activity {
  Activity { id: 0, lane, name, span: Span { start, end: start + minutes }, rate }
}

fn plan_with(sky: Sky, entries: [Activity]) -> Plan {
  var plan = Plan(sky)
  for activity in entries {
    if not plan.put(Activity { ..activity, id: plan.unused_id() }) { panic("two entries overlap") }
  }

  plan
}
