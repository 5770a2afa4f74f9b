// The plan's clock, which counts whole minutes and is the same at Mars and on Earth.
import json { Json }

pub const minutes_per_day = 24 * 60
pub const plan_days = 3
pub const plan_minutes = plan_days * minutes_per_day

// A moment, in minutes since the plan began. "During minute 5" means from moment 5 to moment 6.
pub type Minute = Int where 0 <= it <= plan_minutes

pub data Span is Json { start: Minute, end: Minute } where start <= end

pub const whole_plan = Span { start: 0, end: plan_minutes }

// Returns none if any of the span would be outside the plan.
pub fn Span.lasting(start: Int, minutes: Int) -> Span? {
  claim match result {
    some(span) => span.start == start and span.end == start + minutes
    none => start < 0 or minutes < 0 or start + minutes > plan_minutes
  }

  if not (0 <= start <= plan_minutes and 0 <= minutes <= plan_minutes - start) { return none }
  Span { start, end: start + minutes }
}

pub fn Span.minutes(self) -> Int { @end - @start }

pub fn Span.has(self, minute: Int) -> Bool { @start <= minute < @end }

pub fn Span.overlaps(self, other: Span) -> Bool { @start < other.end and other.start < @end }

// Returns each unbroken run of this span's minutes during which `holds` is true.
pub fn Span.runs_where(self, holds: fn(Int) -> Bool) -> List<Span> {
  claim are_runs_in(result, self)
  claim every minute in @start..@end {
    holds(minute) == any run in result { run.has(minute) }
  }

  var runs = List<Span>(), start = @start
  for minute in @start..@end {
    invariant @start <= start <= minute and are_runs_in(runs, self)
    invariant every run in runs { run.end < start }
    invariant every done in @start..minute {
      holds(done) == (done >= start or any run in runs { run.has(done) })
    }

    if holds(minute) { continue }
    if start < minute { runs.push(Span { start, end: minute }) }
    start = minute + 1
  }

  if start < @end { runs.push(Span { start, end: @end }) }
  runs
}

// They're inside `span`, in order and not empty, and there's a gap between each and the next.
pub spec fn are_runs_in(runs: [Span], span: Span) -> Bool {
  every at, run in runs {
    span.start <= run.start < run.end <= span.end
      and every earlier in 0..at { runs[earlier].end < run.start }
  }
}

// If a running total changes only during some runs, then its changes during them add up to its
// whole change.
pub proof fn runs_add_up(runs: [Span], span: Span, running: [Int]) {
  require running.size > plan_minutes and are_runs_in(runs, span)
  require every minute in span.start..span.end {
    running[minute + 1] == running[minute] or any run in runs { run.has(minute) }
  }

  claim runs.sum(run => running[run.end] - running[run.start])
    == running[span.end] - running[span.start]

  decreases runs.size

  if runs.last() is some(last) {
    runs_add_up(runs[..runs.size - 1], Span { start: span.start, end: last.start }, running)
  }
}

// Adds up an amount for each minute, over some runs.
pub spec fn sum_during(runs: [Span], amounts: [Int]) -> Int {
  runs.sum(run => amounts[run.start..run.end].sum())
}

// If the amounts are 0 outside the runs, then the runs hold them all.
pub proof fn nothing_is_outside(runs: [Span], until: Minute, amounts: [Int]) {
  require amounts.size == plan_minutes and are_runs_in(runs, Span { start: 0, end: until })
  require every minute in 0..until {
    amounts[minute] == 0 or any run in runs { run.has(minute) }
  }

  claim sum_during(runs, amounts) == amounts[..until].sum()

  decreases runs.size

  if runs.last() is some(last) {
    nothing_is_outside(runs[..runs.size - 1], last.start, amounts)
  }
}

pub proof fn runs_are_few(runs: [Span], span: Span) {
  require are_runs_in(runs, span)
  claim runs.size <= span.minutes()

  decreases runs.size

  if runs.last() is some(last) {
    runs_are_few(runs[..runs.size - 1], Span { start: span.start, end: last.start })
  }
}
