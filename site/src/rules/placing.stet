// Where an activity lands when it's added, dragged or stretched. These functions only propose a
// place, and `Plan.put` decides whether it's allowed.
import ./activity { Activity, shortest_activity }
import ./plan { Plan }
import ./timing { Span, plan_minutes }

// The part of an activity's bar that's being held.
pub type Grip = whole | start | end

// Returns the activity once that part of it has been pulled some minutes later, or earlier if
// they're negative. It's none if the activity's lane has no room for it.
pub fn pulled(plan: Plan, activity: Activity, grip: Grip, minutes: Int) -> Activity? {
  claim if result is some(moved) { moved == Activity { ..activity, span: moved.span } }

  // It lands where the plan will accept it, and no such place is nearer to where it was pulled.
  // Only an activity that's in the plan can be stretched.
  spec can_be_pulled = grip == :whole or plan.activities.has(activity)
  spec wanted = held_edge(activity.span, grip) + minutes
  claim if can_be_pulled and result is some(moved) { can_land(plan, activity, grip, moved.span) }
  claim every place: Span {
    if can_be_pulled and can_land(plan, activity, grip, place) {
      result is some(moved)
        and (held_edge(moved.span, grip) - wanted).abs() <= (held_edge(place, grip) - wanted).abs()
    }
  }

  (start, end) = (activity.span.start, activity.span.end)
  room = room_around(plan, activity, activity.span)
  span = match grip {
    :whole => try nearest_free_span(plan, activity, start + minutes)
    :start => Span { start: (start + minutes).clamp(room.start, end - shortest_activity), end }
    :end => Span { start, end: (end + minutes).clamp(start + shortest_activity, room.end) }
  }

  Activity { ..activity, span }
}

// Returns a new activity, as near to `start` as there's room. If no gap in its lane is long enough,
// it's shortened to fill the nearest one.
pub fn placed(plan: Plan, activity: Activity, start: Int) -> Activity? {
  claim if result is some(added) {
    added == Activity { ..activity, span: added.span }
      and is_free(plan, activity, added.span)
      and added.span.minutes() <= activity.span.minutes()
  }

  // It's refused only if its lane has no room for an activity of any length.
  claim every place: Span {
    if place.minutes() >= shortest_activity and is_free(plan, activity, place) {
      result is not none
    }
  }

  // If there's room for the whole of it, then it's whole and in the nearest such place.
  claim every place: Span {
    if place.minutes() == activity.span.minutes() and is_free(plan, activity, place) {
      result is some(added)
        and added.span.minutes() == place.minutes()
        and (added.span.start - start).abs() <= (place.start - start).abs()
    }
  }

  if nearest_free_span(plan, activity, start) is some(span) { return Activity { ..activity, span } }
  shortest = Activity { ..activity, span: Span { start: 0, end: shortest_activity } }
  nearest = nearest_free_span(plan, shortest, start)
  prove every place: Span {
    if place.minutes() >= shortest_activity and is_free(plan, activity, place) {
      nearest is not none
    }
  } by {
    prove is_free(plan, shortest, Span { start: place.start, end: place.start + shortest_activity })
  }

  gap = room_around(plan, activity, try nearest)

  // The gap is too short for the whole activity, or that would have been found above.
  proof if gap.minutes() >= activity.span.minutes() {
    prove is_free(plan, activity, Span {
      start: gap.start,
      end: gap.start + activity.span.minutes(),
    })
  }

  Activity { ..activity, span: gap }
}

// Returns a new activity for a double click during the minute `pointed`, as near to `start` as fits
// in the gap that's there. It's none if that minute isn't in a gap of ten minutes or more.
pub fn placed_in_gap(plan: Plan, activity: Activity, start: Int, pointed: Int) -> Activity? {
  claim every gap: Span {
    if is_usable_gap(plan, activity, gap) and gap.has(pointed) {
      result is some(added)
        and added == Activity { ..activity, span: added.span }
        and gap.start <= added.span.start
        and added.span.end <= gap.end
        and added.span.minutes() == min(activity.span.minutes(), gap.minutes())
        and every other_start in gap.start..=gap.end - added.span.minutes() {
          (added.span.start - start).abs() <= (other_start - start).abs()
        }
    }
  }

  claim result is none or any gap: Span { is_usable_gap(plan, activity, gap) and gap.has(pointed) }

  gap = try usable_gap_at(plan, activity, pointed)
  length = min(activity.span.minutes(), gap.minutes())
  nearest = start.clamp(gap.start, gap.end - length)
  Activity { ..activity, span: Span { start: nearest, end: nearest + length } }
}

fn usable_gap_at(plan: Plan, activity: Activity, minute: Int) -> Span? {
  claim every gap: Span {
    (result == gap) == (is_usable_gap(plan, activity, gap) and gap.has(minute))
  }

  spot = try Span.lasting(minute, 1)
  if neighbors(plan, activity).any(it => it.overlaps(spot)) { return none }
  room = room_around(plan, activity, spot)
  if room.minutes() >= shortest_activity { room } else { none }
}

// It's free for ten minutes or more, and each end touches a neighbor or an end of the plan.
spec fn is_usable_gap(plan: Plan, activity: Activity, gap: Span) -> Bool {
  is_free(plan, activity, gap)
    and gap.minutes() >= shortest_activity
    and (gap.start == 0
      or any it in plan.activities { is_neighbor(it, activity) and it.span.end == gap.start })
    and (gap.end == plan_minutes
      or any it in plan.activities { is_neighbor(it, activity) and it.span.start == gap.end })
}

spec fn held_edge(span: Span, grip: Grip) -> Int {
  if grip == :end { span.end } else { span.start }
}

spec fn can_land(plan: Plan, activity: Activity, grip: Grip, place: Span) -> Bool {
  is_free(plan, activity, place) and place.minutes() >= shortest_activity and match grip {
    :whole => place.minutes() == activity.span.minutes()
    :start => place.end == activity.span.end
    :end => place.start == activity.span.start
  }
}

spec fn is_free(plan: Plan, activity: Activity, span: Span) -> Bool {
  every other in plan.activities {
    not (is_neighbor(other, activity) and other.span.overlaps(span))
  }
}

spec fn is_neighbor(other: Activity, activity: Activity) -> Bool {
  other.id != activity.id and other.lane == activity.lane
}

// The nearest free place is the wanted one, or else it touches a neighbor or an end of the plan.
fn nearest_free_span(plan: Plan, activity: Activity, wanted_start: Int) -> Span? {
  claim if result is some(span) {
    span.minutes() == activity.span.minutes() and is_free(plan, activity, span)
  }

  claim every place: Span {
    if place.minutes() == activity.span.minutes() and is_free(plan, activity, place) {
      result is some(span)
        and (span.start - wanted_start).abs() <= (place.start - wanted_start).abs()
    }
  }

  length = activity.span.minutes()
  taken = neighbors(plan, activity)
  var starts: List<Int> = [wanted_start, 0, plan_minutes - length]
  for at, span in taken {
    invariant starts.has(wanted_start) and starts.has(0) and starts.has(plan_minutes - length)
    invariant every it in taken[..at] { starts.has(it.start - length) and starts.has(it.end) }

    starts.extend([span.start - length, span.end])
  }

  spans = starts.filter_map(start => Span.lasting(start, length))
  free = spans.filter(span => not taken.any(it => it.overlaps(span)))
  prove every place: Span {
    if place.minutes() == length and is_free(plan, activity, place) {
      any span in free {
        (span.start - wanted_start).abs() <= (place.start - wanted_start).abs()
      }
    }
  } by {
    slide(taken, starts, free, place, wanted_start)
  }

  free.min_by(span => (span.start - wanted_start).abs())
}

// A free place can slide toward the wanted one until it gets there or touches something.
proof fn slide(taken: [Span], starts: [Int], free: [Span], place: Span, wanted: Int) {
  spec length = place.minutes()

  require length > 0 and every it in taken { not it.overlaps(place) }
  require starts.has(wanted) and starts.has(0) and starts.has(plan_minutes - length)
  require every it in taken { starts.has(it.start - length) and starts.has(it.end) }
  require every span: Span {
    if span.minutes() == length
        and starts.has(span.start)
        and every it in taken { not it.overlaps(span) } {
      free.has(span)
    }
  }

  claim any span in free { (span.start - wanted).abs() <= (place.start - wanted).abs() }

  decreases (place.start - wanted).abs()

  if starts.has(place.start) { return }

  spec step = if place.start < wanted { 1 } else { -1 }
  slide(taken, starts, free, Span { start: place.start + step, end: place.end + step }, wanted)
}

// Returns the gap between the activity's neighbors that are nearest to a place.
pub fn room_around(plan: Plan, activity: Activity, place: Span) -> Span {
  claim result.start <= place.start and place.end <= result.end
  claim if is_free(plan, activity, place) { is_free(plan, activity, result) }
  claim result.start == 0
    or any it in plan.activities { is_neighbor(it, activity) and it.span.end == result.start }
  claim result.end == plan_minutes
    or any it in plan.activities { is_neighbor(it, activity) and it.span.start == result.end }

  var start = 0, end = plan_minutes
  for span in neighbors(plan, activity) {
    if span.end <= place.start { start = max(start, span.end) }
    if span.start >= place.end { end = min(end, span.start) }
  }

  Span { start, end }
}

fn neighbors(plan: Plan, activity: Activity) -> List<Span> {
  claim every it in plan.activities {
    if is_neighbor(it, activity) { result.has(it.span) }
  }

  claim every span in result {
    any it in plan.activities { is_neighbor(it, activity) and it.span == span }
  }

  plan.activities.filter(it => it.lane == activity.lane and it.id != activity.id).map(it => it.span)
}
