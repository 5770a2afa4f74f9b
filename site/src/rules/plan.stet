// A plan is all that the planner chooses. Everything else on the page is worked out from it.
import json { Json }
import ./activity { Activity, Lane }
import ./recorder { Recorder }
import ./sky { Sky }
import ./timing { Minute }

pub type Plan { pub sky: Sky, pub recorder: Recorder, pub readonly activities: List<Activity> }
  // An instrument or a dish does one thing at a time. A canceled activity keeps its place, so that
  // it can always be restored.
  // allow(slow-guard): The lanes have room for only about 3,000 activities, and most plans have 30.
  claim every later in 0..@activities.size {
    every earlier in 0..later {
      @activities[earlier].id != @activities[later].id
        and not @activities[earlier].clashes_with(@activities[later])
    }
  }

pub Plan is Json

pub fn Plan.new(sky: Sky) -> Plan { Plan { sky, recorder: Recorder(), activities: [] } }

// Reads a file or a save. Returns none if it isn't a valid plan.
pub fn Plan.from_json(text: Str) -> Plan? {
  // Every activity has a name that can be seen, and nothing else differs from what was written.
  spec written = json.try_decode<Plan>(text)
  claim (result is none) == (written is none)
  claim if result is some(plan) {
    every it in plan.activities { not it.name.is_blank() }
  }

  claim if result is some(plan) and written is some(raw) {
    plan.sky == raw.sky
      and plan.recorder == raw.recorder
      and plan.activities.size == raw.activities.size
      and every at, it in raw.activities {
        plan.activities[at]
          == if it.name.is_blank() { Activity { ..it, name: "Unnamed" } } else { it }
      }
  }

  decoded = try json.try_decode<Plan>(text)
  Plan { ..decoded, activities: decoded.activities.map(named) }
}

fn named(activity: Activity) -> Activity {
  if activity.name.is_blank() { Activity { ..activity, name: "Unnamed" } } else { activity }
}

pub fn Plan.activity(self, id: Int) -> Activity? {
  claim match result {
    some(found) => found.id == id and @activities.has(found)
    none => every it in @activities { it.id != id }
  }

  @activities.first_where(it => it.id == id)
}

pub fn Plan.observations(self) -> List<Activity> {
  claim result == @activities.filter(it => it.lane is :instrument(_))

  @activities.filter(it => not it.is_pass())
}

pub fn Plan.passes(self) -> List<Activity> {
  claim result == @activities.filter(it => it.lane is :station(_))

  @activities.filter(it => it.is_pass())
}

pub fn Plan.unused_id(self) -> Int {
  claim every activity in @activities { activity.id != result }

  var id = 1
  while @activities.any(it => it.id == id) { id += 1 }
  id
}

// Returns an activity that's in this one's way, if there is any.
pub fn Plan.obstacle_to(self, activity: Activity) -> Activity? {
  @activities.first_where(it => it.clashes_with(activity))
}

// Adds an activity, or replaces the one that has its id. Returns false if another is in the way.
pub fn Plan.put(edit self, activity: Activity) -> Bool {
  claim never panics
  claim result == every other in old @activities { not other.clashes_with(activity) }
  claim if result { @activities.has(activity) } else { identical(self, old self) }
  claim every other in old @activities { other.id == activity.id or @activities.has(other) }

  // The activities stay in the order that they were added, which settles a tie for the radio.
  claim if result and (old self).activity(activity.id) is none {
    @activities == old @activities + [activity]
  }

  claim every at, other in old @activities {
    if result and other.id == activity.id {
      @activities == (old @activities).with_item_at(at, activity)
    }
  }

  claim @sky == old @sky and @recorder == old @recorder

  if @obstacle_to(activity) is not none { return false }
  match @activities.find_where(it => it.id == activity.id) {
    some(at) => @activities[at] = activity
    none => @activities.push(activity)
  }

  true
}

pub fn Plan.remove(edit self, id: Int) {
  claim @activities == (old @activities).filter(it => it.id != id)
  claim @sky == old @sky and @recorder == old @recorder

  at = @activities.find_where(it => it.id == id) else return
  _ = @activities.remove(at)
}

pub fn Plan.set_canceled(edit self, id: Int, is_canceled: Bool) {
  claim is_with_canceled(self, old self, id, is_canceled)

  at = @activities.find_where(it => it.id == id) else return
  @activities[at].is_canceled = is_canceled
}

// Whether `after` is `before` with just this one activity canceled or restored.
pub spec fn is_with_canceled(after: Plan, before: Plan, id: Int, is_canceled: Bool) -> Bool {
  after.sky == before.sky
    and after.recorder == before.recorder
    and after.activities.size == before.activities.size
    and every at, it in before.activities {
      after.activities[at] == if it.id == id { Activity { ..it, is_canceled } } else { it }
    }
}

// No instrument or dish has two things to do in the same minute. This spells out what an overlap
// is, so that it doesn't depend on the code's own test.
pub proof fn no_minute_is_booked_twice(plan: Plan, first: Size, second: Size, minute: Int) {
  require first < second < plan.activities.size

  spec one = plan.activities[first]
  spec other = plan.activities[second]
  claim if one.lane == other.lane and one.span.start <= minute < one.span.end {
    minute < other.span.start or minute >= other.span.end
  }
}

// If a running total changes only while a lane is busy, then its changes during the lane's
// activities add up to its whole change.
pub proof fn lane_adds_up(plan: Plan, lane: Lane, running: [Int], until: Minute) {
  require until < running.size
  require every minute in 0..until {
    running[minute + 1] == running[minute]
      or any it in plan.activities { it.lane == lane and it.span.has(minute) }
  }

  claim plan.activities.sum(it => change_during(it, lane, running, until))
    == running[until] - running[0]

  decreases until

  if until > 0 {
    lane_adds_up(plan, lane, running, until - 1)
    match plan.activities.find_where(it => it.lane == lane and it.span.has(until - 1)) {
      some(at) => sum_differs_at(
        plan.activities,
        at,
        it => change_during(it, lane, running, until),
        it => change_during(it, lane, running, until - 1),
      )
      none => sum_same(
        plan.activities,
        it => change_during(it, lane, running, until),
        it => change_during(it, lane, running, until - 1),
      )
    }
  }
}

pub spec fn change_during(activity: Activity, lane: Lane, running: [Int], until: Int) -> Int {
  if activity.lane != lane { return 0 }
  running[min(activity.span.end, until)] - running[min(activity.span.start, until)]
}
