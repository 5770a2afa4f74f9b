// The outlines that the charts draw, as SVG points. Across is minutes, and up is megabits.
import ../rules/history { History }
import ../rules/overflow { Overflow }
import ../rules/timing { Span, plan_minutes, whole_plan }

type Point = (Int, Int)

// Outlines what's aboard from one observation. It lies on top of the older data, so it sinks as
// that is sent, and only gets thinner once it's at the bottom.
pub fn layer(history: History, recorded: Span) -> Text {
  tallies = history.tallies
  (first, last) = (tallies[recorded.start].kept, tallies[recorded.end].kept)
  if first == last { return "" }
  all_sent = tallies.partition_point(tally => tally.sent < last)
  aboard = Span { start: recorded.start, end: Int(all_sent).clamp(recorded.start, plan_minutes) }
  top = corners(aboard, now => max(min(tallies[now].kept, last) - tallies[now].sent, 0))
  bottom = corners(aboard, now => max(first - tallies[now].sent, 0))
  svg_points(top + bottom.reversed())
}

// Traces how much a partition holds.
pub fn level(history: History) -> Text {
  svg_points(corners(whole_plan, now => history.tallies[now].stored()))
}

// Outlines a rate that's steady during each minute.
pub fn steps(rate_during: fn(Int) -> Int) -> Text {
  var points = List<Point>(), previous = 0
  for minute in 0..=plan_minutes {
    rate = if minute < plan_minutes { rate_during(minute) } else { 0 }
    if rate != previous { points.extend([(minute, previous), (minute, rate)]) }
    previous = rate
  }

  svg_points(points)
}

pub data LossLabel { minute: Int, lost: Int }

// A label follows its overflow. Where two labels would cover each other, one gives their total.
pub fn loss_labels(overflows: [Overflow], label_minutes: Int) -> List<LossLabel> {
  claim result.sum(it => it.lost) == overflows.sum(it => it.lost)

  var labels = List<LossLabel>()
  for overflow in overflows {
    var lost = overflow.lost
    left_edge = min(overflow.span.end, plan_minutes - label_minutes)
    if labels.last() is some(previous) and left_edge < previous.minute + label_minutes {
      lost += previous.lost
      _ = labels.pop()
    }

    labels.push(LossLabel { minute: overflow.span.end, lost })
  }

  labels
}

// Returns a line's ends and the points where it bends, which are few.
fn corners(span: Span, height_at: fn(Int) -> Int) -> List<Point> {
  var points = List<Point>(), height = height_at(span.start), slope = 0
  for now in span.start..span.end {
    next = height_at(now + 1)
    if now == span.start or next - height != slope { points.push((now, height)) }
    (height, slope) = (next, next - height)
  }

  points.push((span.end, height))
  points
}

fn svg_points(points: [Point]) -> Text { points.map(((x, y)) => "{x},{y}").join(" ") }
