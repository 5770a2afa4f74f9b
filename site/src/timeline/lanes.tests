import test_tabs { css, open_tab }
import ../rules/activity { Activity }
import ../helpers {
  among_bars, below_bars, double_click_at, enter, in_lane, open_activities, times_of, verdict,
}
import ../rules/helpers as rules_helpers { observation }

with test_tabs

test "a double click fills a short gap, which Add passes over" {
  tab = open_activities([observation(1, :camera, 0, 2130), observation(2, :camera, 2190, 3600)])
  double_click_at(tab, "Camera", 2160.0)
  expect times_of(tab, "Observation 1") == "Day 2 11:30 to 12:30"

  tab.click("Undo")
  tab.type("Playhead", "2160")
  for target in ["Add", "Camera observation"] { tab.click(target) }
  expect times_of(tab, "Observation 1") == "Day 3 12:00 to 14:00"
}

test "a double click stays in its gap, though the next has a nearer place" {
  tab = open_activities([observation(1, :camera, 0, 2040), observation(2, :camera, 2190, 2200)])
  double_click_at(tab, "Camera", 2160.0)
  expect times_of(tab, "Observation 1") == "Day 2 10:30 to 12:30"
}

test "a double click anywhere in a gap stays in it, right up to its edges" {
  set_time_limit(120s)
  (start, end, period) = each(
    (0, 10, "Day 1 00:00 to 00:10"),
    (603, 613, "Day 1 10:03 to 10:13"),
    (1207, 1249, "Day 1 20:07 to 20:49"),
  )
  var busy: List<Activity> = [Activity { ..observation(2, :camera, end, 3000), is_canceled: true }]
  if start > 0 { busy.push(observation(3, :camera, 0, start)) }
  tab = open_activities(busy)
  (first, middle, last) = (F64(start) + 0.2, F64(start + end) / 2.0, F64(end) - 0.2)
  for (minute, y) in [
    (first, below_bars),
    (middle, below_bars),
    (last, below_bars),
    (middle, among_bars),
  ] {
    double_click_at(tab, "Camera", minute, y: y)
    expect times_of(tab, "Observation 1") == "{period}"
    tab.click("Undo")
  }
}

test "a double click below a bar, or in a gap of nine minutes, takes the nearest whole place" {
  tab = open_activities([observation(1, :camera, 0, 600), observation(2, :camera, 609, 3000)])
  double_click_at(tab, "Camera", each(300.0, 604.5))
  expect times_of(tab, "Observation 1") == "Day 3 02:00 to 04:00"
}

test "a double click on a bar adds nothing, even where it's drawn wider than its time" {
  tab = open_activities([observation(1, :camera, 0, 600), observation(2, :camera, 1000, 1010)])
  for minute in [300.0, 590.0, 1013.0] { double_click_at(tab, "Camera", minute, y: among_bars) }
  expect tab.count(css(".bar")) == 2
}

test "a double click adds a pass there, which can be set to bring everything home" {
  tab = open_tab("/")
  tab.double_click(in_lane("Canberra", ".bars"))
  expect tab.is_focused("Pass 7, Day 2 12:00 to 16:00")
  tab.type("Station", "Madrid")
  enter(tab, "Start", "1")
  enter(tab, "Mb/min", "80")
  expect verdict(tab) == "It all gets home"
  tab.press("escape")
  expect tab.is_visible("No partition overflows.")
}
