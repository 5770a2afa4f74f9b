// How times and amounts are written on the page.
import ./rules/timing { Span, minutes_per_day, plan_days }

pub fn megabits(amount: Int) -> Text { "{amount.with_commas()} Mb" }

// The plan's last moment belongs to its last day, where it's 24:00.
pub fn day_of(minute: Int) -> Int { min(minute / minutes_per_day + 1, plan_days) }

pub fn time_of_day(minute: Int) -> Text {
  since_midnight = minute - (day_of(minute) - 1) * minutes_per_day
  "{(since_midnight / 60).zero_pad(2)}:{(since_midnight % 60).zero_pad(2)}"
}

pub fn moment(minute: Int) -> Text { "Day {day_of(minute)} {time_of_day(minute)}" }

pub fn period(span: Span) -> Text {
  end = if day_of(span.start) == day_of(span.end) {
    time_of_day(span.end)
  } else {
    moment(span.end)
  }

  "{moment(span.start)} to {end}"
}

pub fn duration(minutes: Int) -> Text {
  match (minutes / 60, minutes % 60) {
    (0, rest) => "{rest} min"
    (hours, 0) => "{hours} h"
    (hours, rest) => "{hours} h {rest} min"
  }
}

expect megabits(12_400) == "12,400 Mb"

expect [0, 1439, 1440, 4320].map(moment)
  == ["Day 1 00:00", "Day 1 23:59", "Day 2 00:00", "Day 3 24:00"]

expect period(Span { start: 65, end: 125 }) == "Day 1 01:05 to 02:05"
expect period(Span { start: 1380, end: 1530 }) == "Day 1 23:00 to Day 2 01:30"
expect [0, 45, 120, 135].map(duration) == ["0 min", "45 min", "2 h", "2 h 15 min"]
