// Moving and stretching activities, with a pointer or the arrow keys.
import browser
import page
import extra/sortable/dragging
import ../changes
import ../preview
import ../rules/placing { Grip }
import ../rules/plan { Plan }
import ../rules/sky { Station }
import ../selection
import ../typing
import ./ruler
import ./steady
import ./zoom

const step_minutes = 10

// The bar in the hand, the part that it's held by, and where the pointer was when it took hold.
type Hold { id: Int, grip: Grip, grabbed_minute: Int, grabbed_x: F64 }

var held: Hold? = none

live drag = dragging.drag<Hold>(
  on.lift: lift(value),
  on.follow: follow(),
  on.drop: drop(),
  on.cancel: cancel(),
)

pub live held_id = @held?.id

pub fn press(id: Int, grip: Grip, event: PointerEvent) {
  @drag.begin(
    Hold { id, grip, grabbed_minute: ruler.minute_at(event.client_x), grabbed_x: event.client_x },
    event.handle,
    on_handle: true,
  )
}

action lift(hold: Hold) {
  restart if running

  @held = hold
  steady.pin_lanes()
  await typing.leave_field_for_drag()
  selection.select(hold.id)
  follow()
}

// Previews the bar at the pointer.
fn follow() {
  hold = @held else return
  steady.pin_lanes()
  distance = ruler.minute_at(@drag.pointer.x) - hold.grabbed_minute
  steps = (distance + step_minutes / 2).floor_div(step_minutes)
  station = station_at(@drag.pointer.y)
  preview.show(plan => pull(edit plan, hold.id, hold.grip, steps, station))
}

// How far the strip and the page have been scrolled.
type Scroll { minute_at_left: Int, page_y: F64 }

fn Scroll.now() -> Scroll {
  Scroll { minute_at_left: ruler.minute_at(0.0), page_y: window.scroll_y }
}

// The strip or the page may be scrolled under a pointer that's still.
task follow_scrolling {
  run while @held is not none

  _ = await Window.next_frame()
  var last_scroll = Scroll.now()
  loop {
    _ = await Window.next_frame()
    scroll = Scroll.now()
    if scroll != last_scroll { follow() }
    last_scroll = scroll
  }
}

task scroll_at_edges {
  run while @held is some(hold)

  var last_frame = await Window.next_frame()
  loop {
    frame = await Window.next_frame()

    // A hidden tab gets no frames, and shouldn't leap ahead when it comes back.
    zoom.scroll_near_edge(@drag.pointer.x, hold.grabbed_x, min(frame - last_frame, 100.0) / 1000.0)
    last_frame = frame
  }
}

fn drop() {
  hold = @held.take() else return
  steady.unpin_lanes()
  changes.keep_preview()
  selection.focus_bar(hold.id)
}

pub fn cancel() {
  @drag.stop()
  steady.unpin_lanes()
  if @held.take() is not none { preview.end() }
}

// The arrows move an activity, and with Shift they change its length.
pub fn press_key(id: Int, event: KeyEvent) {
  if event.alt or event.ctrl or event.meta { return }
  steps = match event.key {
    "ArrowLeft" => -1
    "ArrowRight" => 1
    else => return
  }

  event.prevent_default()
  selection.select(id)
  changes.make(plan => pull(edit plan, id, if event.shift { :end } else { :whole }, steps, none))
}

// A pass that's held by its middle also moves to the station that it's over.
fn pull(edit plan: Plan, id: Int, grip: Grip, steps: Int, over: Station?) {
  var activity = plan.activity(id) else return
  if activity.is_pass() and grip == :whole and over is some(station) {
    activity.lane = :station(station)
  }

  if placing.pulled(plan, activity, grip, steps * step_minutes) is some(moved) {
    _ = plan.put(moved)
  }
}

fn station_at(client_y: F64) -> Station? {
  Station.all.first_where(station => {
    page.rect("#lane-{station.name}") is some(lane) and lane.y <= client_y < lane.y + lane.height
  })
}
