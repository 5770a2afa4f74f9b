// The plan's clock, which counts whole minutes and is the same at Mars and on Earth.
import json { Json }

pub const minutes_per_day = 24 * 60
pub const plan_days = 3
pub const plan_minutes = plan_days * minutes_per_day

// A moment, in minutes since the plan began. "During minute 5" means from moment 5 to moment 6.
pub type Minute = Int where 0 <= it <= plan_minutes

pub data Span is Json { start: Minute, end: Minute } where start <= end

pub const whole_plan = Span { start: 0, end: plan_minutes }

// Returns none if any of the span would be outside the plan.
pub fn Span.lasting(start: Int, minutes: Int) -> Span? {
  if not (0 <= start <= plan_minutes and 0 <= minutes <= plan_minutes - start) { return none }
  Span { start, end: start + minutes }
}

pub fn Span.minutes(self) -> Int { @end - @start }

pub fn Span.has(self, minute: Int) -> Bool { @start <= minute < @end }

pub fn Span.overlaps(self, other: Span) -> Bool { @start < other.end and other.start < @end }

// Returns each unbroken run of this span's minutes during which `holds` is true.
pub fn Span.runs_where(self, holds: fn(Int) -> Bool) -> List<Span> {
  var runs = List<Span>(), start = @start
  for minute in @start..@end {
    if holds(minute) { continue }
    if start < minute { runs.push(Span { start, end: minute }) }
    start = minute + 1
  }

  if start < @end { runs.push(Span { start, end: @end }) }
  runs
}
