import test_tabs { BrowserTab, css, open_blank_tab, open_tab, wait }
import ../helpers {
  Pointer, bar, begin_drag, in_lane, left_grip, middle_of, open_for, open_plan, right_grip,
  scroll_to_foot, times_of, verdict,
}
import ../rules/helpers as rules_helpers { observation, plan_of }
import ../rules/sky { Station }

with test_tabs

test "the forecast follows a drag, which is then one step to undo" {
  tab = open_tab("/")
  begin_drag(tab, bar("Valles Marineris"), 480, "Camera")
  expect tab.count(in_lane("Camera", ".overflow")) == 0 and tab.is_disabled("Undo")
  tab.pointer_up()
  expect times_of(tab, "Valles Marineris") == "Day 2 14:00 to 17:00"
  tab.click("Undo")
  expect tab.count(in_lane("Camera", ".overflow")) == 1 and tab.is_disabled("Undo")
}

test "Escape abandons a drag" {
  tab = open_tab("/")
  begin_drag(tab, bar("Valles Marineris"), 480, "Camera")
  expect times_of(tab, "Valles Marineris") == "Day 2 14:00 to 17:00"
  tab.press("escape")
  tab.pointer_up()
  expect times_of(tab, "Valles Marineris") == "Day 2 06:00 to 09:00"
  expect tab.is_disabled("Undo")
}

test "an edge stretches a bar as far as its neighbor" {
  tab = open_tab("/")
  begin_drag(tab, left_grip("Valles Marineris"), -600, "Camera")
  tab.pointer_up()
  begin_drag(tab, right_grip("Valles Marineris"), 60, "Camera")
  tab.pointer_up()
  expect times_of(tab, "Valles Marineris") == "Day 2 01:30 to 10:00"
}

test "a pass can be dragged to another station, and an observation can't" {
  tab = open_tab("/")
  begin_drag(tab, bar("Pass 3"), -480, "Madrid")
  tab.pointer_up()
  begin_drag(tab, bar("Jezero delta"), 60, "Madrid")
  tab.pointer_up()
  expect tab.texts(in_lane("Madrid", ".name")) == ["Pass 1", "Pass 3", "Pass 5"]
  expect times_of(tab, "Pass 3") == "Day 2 02:00 to 08:00"
}

test "the arrows move a bar, and stretch it with Shift" {
  tab = open_tab("/")
  tab.press_in(bar("Jezero delta"), "left")
  tab.press("shift+right")
  tab.press("shift+right")
  expect times_of(tab, "Jezero delta") == "Day 1 00:50 to 03:10"

  // These belong to the browser.
  for keys in ["alt+left", "ctrl+left", "meta+left"] { tab.press(keys) }
  expect times_of(tab, "Jezero delta") == "Day 1 00:50 to 03:10"
}

test "an arrow key does nothing during a drag" {
  tab = open_tab("/")
  begin_drag(tab, bar("Valles Marineris"), 200, "Camera")
  tab.press("right")
  tab.pointer_up()
  expect times_of(tab, "Valles Marineris") == "Day 2 09:20 to 12:20"
  expect verdict(tab) == "2,109 Mb lost"
}

test "a finger's drag counts unless it's interrupted" {
  tab = open_for(:finger)
  tab.finger_down(bar("Pass 3"), 25.0, 8.0)
  for x in [250.0, 260.0] { tab.finger_move(in_lane("Madrid", ".track"), x, 15.0) }
  expect tab.count(in_lane("Madrid", ".bar")) == 3

  is_interrupted = each(true, false)
  if is_interrupted { tab.cancel_touch() } else { tab.finger_up() }
  expect tab.count(in_lane("Madrid", ".bar")) == if is_interrupted { 2 } else { 3 }
  expect tab.is_disabled("Undo") == is_interrupted
}

test "a bar that's deleted in the middle of a drag stays deleted" {
  tab = open_tab("/")
  begin_drag(tab, bar("Valles Marineris"), 480, "Camera")
  tab.press("delete")
  tab.point_at(in_lane("Camera", ".track"), 200.0, 15.0)
  tab.pointer_up()
  expect tab.count(bar("Valles Marineris")) == 0
  tab.click("Undo")
  expect times_of(tab, "Valles Marineris") == "Day 2 06:00 to 09:00"
}

test "a bar that's held just outside its start can be stretched to the start of the plan" {
  tab = open_tab("/")
  tab.point_at(left_grip("Jezero delta"), 0.5, 8.0)
  tab.pointer_down()
  tab.point_at(in_lane("Camera", ".track"), -60.0, 15.0)
  tab.pointer_up()
  expect times_of(tab, "Jezero delta") == "Day 1 00:00 to 03:00"
}

test "wherever a bar is held, pulling it past an end of the plan takes it right to that end" {
  set_time_limit(120s)
  (part, is_later, landing) = each(
    (left_grip("Target 1"), false, "Day 1 00:00 to 20:04"),
    (right_grip("Target 1"), true, "Day 1 10:04 to Day 3 24:00"),
    (bar("Target 1"), false, "Day 1 00:00 to 10:00"),
    (bar("Target 1"), true, "Day 3 14:00 to 24:00"),
  )
  tab = open_plan(plan_of([observation(1, :camera, 604, 1204)]))
  track = in_lane("Camera", ".track")
  beyond = if is_later { tab.bounding_box(track).width + 20.0 } else { -20.0 }
  for fraction in [0.1, 0.5, 0.9] {
    tab.point_at(part, tab.bounding_box(part).width * fraction, 8.0)
    tab.pointer_down()
    tab.point_at(track, beyond, 15.0)
    tab.pointer_up()
    expect times_of(tab, "Target 1") == "{landing}"
    tab.click("Undo")
  }
}

fn strip_x(tab: BrowserTab) -> F64 { tab.bounding_box(css(".ruler .track")).x }

// The strip is zoomed in on one bar, which is held by its middle.
fn hold_zoomed_bar() -> BrowserTab {
  tab = open_plan(plan_of([observation(1, :camera, 2000, 2100)]))
  tab.set_frame_rate(10)
  tab.click(bar("Target 1"))
  for _ in 0..2 { tab.click("Zoom in") }
  tab.point_at(bar("Target 1"), tab.bounding_box(bar("Target 1")).width / 2.0, 8.0)
  tab.pointer_down()
  tab
}

test "a bar that's held at an edge scrolls the strip, and stays under the pointer" {
  set_time_limit(120s)
  (is_later, landing) = each((false, "Day 1 00:00 to 01:40"), (true, "Day 3 22:20 to 24:00"))
  tab = hold_zoomed_bar()
  (frame, heading) = (tab.bounding_box(css("#scroller")), tab.bounding_box(css(".ruler .heading")))
  x = if is_later { frame.width - 5.0 } else { heading.width + 5.0 }
  before = strip_x(tab)
  tab.point_at(css("#scroller"), x, 110.0)
  wait(1s)
  expect if is_later { strip_x(tab) < before - 300.0 } else { strip_x(tab) > before + 300.0 }
  box = tab.bounding_box(bar("Target 1"))
  expect box.x < frame.x + x < box.x + box.width

  wait(3s)
  tab.pointer_up()
  expect times_of(tab, "Target 1") == "{landing}"
  tab.click("Undo")
  expect tab.is_disabled("Undo")
}

test "the strip stops scrolling when the pointer leaves the edge, or the drag ends" {
  set_time_limit(120s)
  tab = hold_zoomed_bar()
  width = tab.bounding_box(css("#scroller")).width
  tab.point_at(css("#scroller"), width - 5.0, 110.0)
  wait(500ms)
  way = each("leave", "drop", "escape")
  match way {
    "leave" => tab.point_at(css("#scroller"), width - 40.0, 110.0)
    "drop" => tab.pointer_up()
    else => tab.press("escape")
  }

  stopped_at = strip_x(tab)
  wait(1s)
  expect strip_x(tab) == stopped_at
  expect (times_of(tab, "Target 1") == "Day 2 09:20 to 11:00") == (way == "escape")
}

test "a bar that's picked up at an edge and pulled away from it doesn't scroll the strip" {
  tab = open_plan(plan_of([observation(1, :camera, 0, 4000)]))
  tab.click("Zoom in")
  (width, before) = (tab.bounding_box(css("#scroller")).width, strip_x(tab))
  tab.point_at(css("#scroller"), width - 5.0, 115.0)
  tab.pointer_down()
  tab.point_at(css("#scroller"), width - 20.0, 115.0)
  wait(500ms)
  expect tab.count(css(".held")) == 1 and strip_x(tab) == before
}

// On a tablet held upright, the foot of the page has the station lanes, Details and the costs.
fn open_on_tablet() -> BrowserTab {
  tab = open_blank_tab()
  tab.resize(1024, 1366)
  tab.visit("/")
  for target in ["Pass costs", bar("Pass 1")] { tab.click(target) }
  tab
}

test "a pass that's dragged level at the foot of the page stays at its station" {
  pointer = each(Pointer.mouse, Pointer.finger)
  tab = open_on_tablet()
  scroll_to_foot(tab)
  (x, y) = middle_of(tab, bar("Pass 2"))
  pointer.down(tab, x, y)
  for pixels in [25.0, 18.0] { pointer.move(tab, x + pixels, y) }
  pointer.up(tab)
  expect tab.texts(in_lane("Canberra", ".name")) == ["Pass 2", "Pass 4", "Pass 6"]
  expect times_of(tab, "Pass 2") == "Day 1 18:30 to 23:30"
  expect verdict(tab) == "2,875 Mb lost"
}

test "a pass that's dragged up a lane changes station" {
  tab = open_on_tablet()
  begin_drag(tab, bar("Pass 2"), 90, "Goldstone")
  tab.pointer_up()
  expect times_of(tab, "Pass 2", lane: "Goldstone") == "Day 1 18:30 to 23:30"
  expect verdict(tab) == "7,949 Mb lost"
}

// Returns the station whose lane is at this height in the window, and the one that has the bar.
fn stations_at_and_of(tab: BrowserTab, y: F64, name: Str) -> (Station?, Station?) {
  under = Station.all.first_where(station => {
    lane = tab.bounding_box(css("#lane-{station.name}"))
    lane.y <= y < lane.y + lane.height
  })

  (under, Station.all.first_where(it => tab.count(bar(name, lane: it.label)) == 1))
}

type Disturbance = details_shrink | notice_appears | notice_goes

test "however the page changes during a level drag, the lanes stay under the pointer" {
  set_time_limit(120s)
  (disturbance, is_at_foot) = each(
    (Disturbance.details_shrink, true),
    (Disturbance.notice_appears, false),
    (Disturbance.notice_appears, true),
    (Disturbance.notice_goes, false),
  )
  tab = open_on_tablet()
  if disturbance == :notice_goes { tab.store(:local, "plan.unread", "?") }
  if is_at_foot { scroll_to_foot(tab) }
  for (name, station) in [("Pass 2", Station.canberra), ("Pass 3", Station.goldstone)] {
    lanes = tab.bounding_boxes(css(".station")).map(it => it.y.round())
    (x, y) = middle_of(tab, bar(name))
    Pointer.mouse.down(tab, x, y)

    // What a pass would cost, and so the length of Details, changes as it goes along.
    for stop, pixels in [20.0, -150.0, 100.0, 400.0, 0.0] {
      Pointer.mouse.move(tab, x + pixels, y)
      expect tab.bounding_boxes(css(".station")).map(it => it.y.round()) == lanes
      expect stations_at_and_of(tab, y, name) == (station, station)
      if disturbance != :details_shrink and stop < 4 {
        is_shown = (stop % 2 == 0) == (disturbance == :notice_appears)
        tab.store(:local, "plan.unread", if is_shown { "?" } else { none })
      }
    }

    tab.pointer_up()
  }
}

test "a held pass goes to the lane that the planner scrolls under the pointer" {
  tab = open_on_tablet()
  scroll_to_foot(tab)
  (x, y) = middle_of(tab, bar("Pass 2"))
  Pointer.mouse.down(tab, x, y)
  Pointer.mouse.move(tab, x + 18.0, y)
  for station in [Station.goldstone, Station.madrid] {
    tab.scroll_by(bar("Pass 2"), 0.0, -36.0)
    wait(50ms)
    expect stations_at_and_of(tab, y, "Pass 2") == (station, station)
  }
}
