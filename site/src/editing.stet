// Adding, changing and deleting single activities. Whatever is refused is explained in a toast.
import widgets/toasts
import ./changes
import ./rules/activity { Activity, Lane, Rate, max_rate, shortest_activity }
import ./rules/placing
import ./rules/plan { Plan }
import ./rules/sky { Station }
import ./rules/timing { Span, plan_minutes }
import ./saving
import ./selection
import ./words

const usual_observation_minutes = 120
const usual_pass_minutes = 240
pub const usual_pass_rate = 40
const time_advice = "Write a time from 00:00 to 23:59."

// Adds an activity as near to `start` as there's room.
pub fn add(lane: Lane, start: Int) {
  placed = placing.placed(saving.settled, new_activity(saving.settled, lane), start)
    else return refuse("There's no room left in the {lane.label()} lane.")
  put_new(placed)
}

// Adds one in the gap that has the minute `pointed`. Returns false if no gap there can hold one.
pub fn add_in_gap(lane: Lane, start: Int, pointed: Int) -> Bool {
  activity = new_activity(saving.settled, lane)
  placed = placing.placed_in_gap(saving.settled, activity, start, pointed) else return false
  put_new(placed)
  true
}

// Adds a pass at just these times, and leaves the selection alone.
pub fn add_pass(station: Station, span: Span, rate: Rate) {
  put(Activity { ..new_activity(saving.settled, :station(station)), span, rate })
}

fn put_new(placed: Activity) {
  put(placed)
  selection.select(placed.id)
  selection.focus_bar(placed.id)
}

fn new_activity(plan: Plan, lane: Lane) -> Activity {
  (noun, minutes, rate) = match lane {
    :instrument(instrument) => ("Observation", usual_observation_minutes, instrument.usual_rate)
    :station(_) => ("Pass", usual_pass_minutes, usual_pass_rate)
  }

  var number = 1
  while plan.activities.any(it => it.name == "{noun} {number}") { number += 1 }
  Activity {
    id: plan.unused_id(),
    lane,
    name: "{noun} {number}",
    span: Span { start: 0, end: minutes },
    rate,
  }
}

pub fn put(activity: Activity) {
  if saving.settled.obstacle_to(activity) is some(other) {
    return refuse("That would overlap {other.name}, {words.period(other.span)}.")
  }

  changes.make(plan => _ = plan.put(activity))
}

pub fn rename(activity: Activity, name: Str) {
  if name.is_blank() { return refuse("A name can't be blank.") }
  put(Activity { ..activity, name: name.trim() })
}

pub fn set_start(activity: Activity, day: Int, time: Str) {
  start = words.read_moment(day, time) else return refuse(time_advice)
  reschedule(activity, start, activity.span.minutes())
}

// A blank time clears the deadline.
pub fn set_deadline(observation: Activity, day: Int, time: Str) {
  if time.is_blank() { return clear_deadline(observation) }
  deadline = words.read_moment(day, time) else return refuse(time_advice)
  put(Activity { ..observation, needed_by: deadline })
}

pub fn clear_deadline(observation: Activity) { put(Activity { ..observation, needed_by: none }) }

pub fn set_length(activity: Activity, typed: Str) {
  if typed.trim().to_int() is some(minutes) and minutes >= shortest_activity {
    reschedule(activity, activity.span.start, minutes)
  } else {
    refuse("Write a length of at least {shortest_activity} whole minutes.")
  }
}

pub fn set_rate(activity: Activity, typed: Str) {
  put(Activity { ..activity, rate: rate_or_refuse(typed) else return })
}

pub fn rate_or_refuse(typed: Str) -> Rate? {
  if typed.trim().to_int() is some(rate) and 1 <= rate <= max_rate { return rate }
  refuse("Write a whole number from 1 to {max_rate}.")
  none
}

fn reschedule(activity: Activity, start: Int, minutes: Int) {
  span = Span.lasting(start, minutes)
    else return refuse("That would run past {words.moment(plan_minutes)}.")
  put(Activity { ..activity, span })
}

pub fn cancel_or_restore(activity: Activity) {
  changes.make(plan => plan.set_canceled(activity.id, not activity.is_canceled))
}

pub fn delete(id: Int) {
  changes.make(plan => plan.remove(id))
  selection.select(none)
}

fn refuse(reason: Str) { toasts.show(reason, kind: :warning) }
