// Where an activity lands when it's dragged or stretched. These functions only propose a place, and
// `Plan.put` decides whether it's allowed.
import ./activity { Activity, shortest_activity }
import ./plan { Plan }
import ./timing { Span, plan_minutes }

// The part of an activity's bar that's being held.
pub type Grip = whole | start | end

// Returns the activity once that part of it has been pulled some minutes later, or earlier if
// they're negative. It's none if the activity's lane has no room for it.
pub fn pulled(plan: Plan, activity: Activity, grip: Grip, minutes: Int) -> Activity? {
  (start, end) = (activity.span.start, activity.span.end)
  room = room_around(plan, activity)
  span = match grip {
    :whole => try nearest_free_span(plan, activity, start + minutes)
    :start => Span { start: (start + minutes).clamp(room.start, end - shortest_activity), end }
    :end => Span { start, end: (end + minutes).clamp(start + shortest_activity, room.end) }
  }

  Activity { ..activity, span }
}

// The nearest free place is the wanted one, or else it touches a neighbor or an end of the plan.
fn nearest_free_span(plan: Plan, activity: Activity, wanted_start: Int) -> Span? {
  length = activity.span.minutes()
  taken = neighbors(plan, activity)
  var starts: List<Int> = [wanted_start, 0, plan_minutes - length]
  for span in taken { starts.extend([span.start - length, span.end]) }

  spans = starts.filter_map(start => Span.lasting(start, length))
  free = spans.filter(span => not taken.any(it => it.overlaps(span)))
  free.min_by(span => (span.start - wanted_start).abs())
}

// Returns the gap between the activity's nearest neighbors.
pub fn room_around(plan: Plan, activity: Activity) -> Span {
  var start = 0, end = plan_minutes
  for span in neighbors(plan, activity) {
    if span.end <= activity.span.start { start = max(start, span.end) }
    if span.start >= activity.span.end { end = min(end, span.start) }
  }

  Span { start, end }
}

fn neighbors(plan: Plan, activity: Activity) -> List<Span> {
  plan.activities.filter(it => it.lane == activity.lane and it.id != activity.id).map(it => it.span)
}
