// The things that a planner puts on the timeline.
import json { Json }
import ./recorder { Instrument }
import ./sky { Station }
import ./timing { Span, plan_minutes }

pub const max_rate = 500
pub const shortest_activity = 10

// Megabits per minute.
pub type Rate = Int where 0 <= it <= max_rate

// The moment by which an observation is needed on Earth, from Day 1 00:00 to Day 3 23:59.
pub type Deadline = Int where 0 <= it < plan_minutes

// An activity in an instrument's lane is an observation, and one in a station's lane is a pass.
pub type Lane = instrument(Instrument) | station(Station)

pub Lane is Json

pub fn Lane.label(self) -> Text {
  match self {
    :instrument(instrument) => instrument.label
    :station(station) => station.label
  }
}

// An observation's span is when it records at Mars. A pass's span is when the dish is booked on
// Earth, so the orbiter has to send one light time earlier.
pub data Activity is Json {
  key id: Int,
  lane: Lane,
  name: Text,
  span: Span,
  rate: Rate,
  is_canceled: Bool = false,
  needed_by: Deadline? = none,
}
  where span.minutes() >= shortest_activity
    and rate > 0
    and (needed_by is none or lane is :instrument(_))

pub fn Activity.is_pass(self) -> Bool { @lane is :station(_) }

pub fn Activity.is_recording(self, instrument: Instrument, minute: Int) -> Bool {
  @lane == :instrument(instrument) and not @is_canceled and @span.has(minute)
}

// A booked dish hears nothing while Mars is below its horizon.
pub fn Activity.is_listening(self, minute: Int) -> Bool {
  @lane is :station(station)
    and not @is_canceled
    and @span.has(minute)
    and station.sees_mars(minute)
}

pub fn Activity.clashes_with(self, other: Activity) -> Bool {
  // They clash just when they'd have the same lane for at least one minute.
  spec shared_minutes = min(@span.end, other.span.end) - max(@span.start, other.span.start)
  claim result == (@id != other.id and @lane == other.lane and shared_minutes > 0)

  @id != other.id and @lane == other.lane and @span.overlaps(other.span)
}
