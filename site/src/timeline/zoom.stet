// How much of the plan is in view. The strip is simply made wider, and scrolls.
import page
import ../replay/playhead
import ../rules/timing { plan_minutes }
import ../selection
import ./pulling

pub const max_scale = 8

// A drag scrolls the strip from this many pixels inside the view, and speeds up to the edge.
const edge_width = 32.0
const pixels_per_second = 600.0

pub var scale = 1

// It closes in on what's selected, or else on the playhead.
pub action multiply(factor: F64) {
  restart if running

  @scale = (F64(@scale) * factor).to_int_clamped(1, max_scale)
  await next_draw()
  bring_to(0.4, selection.activity?.span.start else playhead.now)
}

// Turns the page whenever the playhead plays out of view, unless that would disturb a drag.
task follow_playhead {
  run while playhead.is_playing and pulling.held_id is none

  loop {
    if place_in_view(playhead.now) is some(place) and not (0.0 <= place.x <= place.width) {
      bring_to(0.05, playhead.now)
    }

    await sleep(200ms)
  }
}

// In pixels, from the right edge of the headings, which stay put.
type Place { x: F64, width: F64, scrolled: F64 }

fn place_in_view(minute: Int) -> Place? {
  (frame, heading) = (try page.rect("#scroller"), try page.rect(".ruler .heading"))
  track = try page.rect(".ruler .track")
  scrolled = frame.x + heading.width - track.x
  x = track.width * F64(minute) / F64(plan_minutes) - scrolled
  Place { x, width: frame.width - heading.width, scrolled }
}

// Scrolls until a moment is this fraction of the way across the view.
fn bring_to(fraction: F64, minute: Int) {
  place = place_in_view(minute) else return
  left = place.scrolled + place.x - place.width * fraction
  Window.scroll("scroller", left.round().to_int() else return, 0)
}

// Scrolls for some seconds if a drag is near an edge of the view, or past it. A bar that was picked
// up there has to be pulled toward the edge first.
pub fn scroll_near_edge(client_x: F64, grabbed_x: F64, seconds: F64) {
  (some(heading), some(origin)) = (page.rect(".ruler .heading"), place_in_view(0)) else return
  x = client_x - heading.x - heading.width
  depth = if client_x < grabbed_x { edge_width - x } else { x - origin.width + edge_width }
  if depth <= 0.0 or client_x == grabbed_x { return }
  pixels = (min(depth / edge_width, 1.0) * pixels_per_second * seconds).ceil()
  left = origin.scrolled + if client_x < grabbed_x { -pixels } else { pixels }
  Window.scroll("scroller", left.round().to_int() else return, 0)
}
