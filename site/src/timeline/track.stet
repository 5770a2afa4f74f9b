// The pieces that each row of the timeline is built from.
import ../rules/timing { Span, plan_minutes }

// Returns how much of the timeline's width some minutes take.
pub fn percent(minutes: Int) -> F64 { F64(minutes) * 100.0 / F64(plan_minutes) }

// A row, whose heading stays in view while its track scrolls.
pub view Track(heading: view(), children: view(), ...div) {
  <div class="track-row" ...>
    <div class="heading">heading()</div>
    <div class="track">children()</div>
  </div>
}

// Covers a track for the length of a span.
pub view Band(span: Span, children: view(), ...div) {
  <div
    class="band"
    style.left="{percent(span.start)}%"
    style.width="{percent(span.minutes())}%"
    ...
  >
    children()
  </div>
}

// A drawing that's stretched over a track. Across is minutes, and up is from 0 to `height`.
pub view Chart(height: Int, children: view(), ...svg) {
  <svg
    class="chart"
    viewBox="0 0 {plan_minutes} {max(height, 1)}"
    preserveAspectRatio="none"
    aria-hidden="true"
    ...
  >
    children()
  </svg>
}
