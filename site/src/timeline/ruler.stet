import page
import ../replay/playhead
import ../rules/timing { minutes_per_day, plan_minutes }
import ../words
import ./track { Track, percent }
import ./zoom

table tick_minutes(scale: Int) -> Int {
  1    => 360
  2    => 180
  4    => 120
  else => 60
}

pub view Ruler() {
  <Track class="ruler">
    view heading() { <b id="clock">{words.moment(playhead.now)}</b> }
    for minute in 0..plan_minutes by tick_minutes(zoom.scale) {
      is_midnight = minute % minutes_per_day == 0
      <span class="tick" class.midnight={is_midnight} style.left="{percent(minute)}%">
        if is_midnight { "Day {words.day_of(minute)}" } else { {words.time_of_day(minute)} }
      </span>
    }
    <input
      type="range"
      aria-label="Playhead"
      aria-valuetext={words.moment(playhead.now)}
      min="0"
      max={plan_minutes}
      value={playhead.now}
      on.input={playhead.move_to(value)}
    />
  </Track>
}

pub view Playhead() {
  <div class="over-tracks"><div class="playhead" style.left="{percent(playhead.now)}%"/></div>
}

// Returns the moment that's drawn at this distance from the window's left edge. Beyond the
// ruler's ends, that's outside the plan.
pub fn minute_at(client_x: F64) -> Int {
  time_at(client_x).round().to_int() else panic("the ruler has a width")
}

// Returns the minute that this point is part of, though the next one's start may be nearer.
pub fn minute_under(client_x: F64) -> Int {
  time_at(client_x).floor().to_int() else panic("the ruler has a width")
}

fn time_at(client_x: F64) -> F64 {
  ruler = page.rect(".ruler .track") else panic("the ruler is always drawn")
  (client_x - ruler.x) / ruler.width * F64(plan_minutes)
}
