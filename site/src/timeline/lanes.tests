import test_tabs { BrowserTab, css }
import ../helpers { in_lane, open_activities }
import ../rules/helpers as rules_helpers { observation }

with test_tabs

fn double_click_at(tab: BrowserTab, minute: F64) {
  lane = in_lane("Camera", ".bars")
  tab.point_at(lane, tab.bounding_box(lane).width * minute / 4320.0, 40.0)
  tab.double_click(lane)
}

test "a double click fills a short gap, which Add passes over" {
  tab = open_activities([observation(1, :camera, 0, 2130), observation(2, :camera, 2190, 3600)])
  double_click_at(tab, 2160.0)
  expect tab.name_of(css("#bar-3")) == "Observation 1, Day 2 11:30 to 12:30"

  tab.click("Undo")
  tab.type("Playhead", "2160")
  for target in ["Add", "Camera observation"] { tab.click(target) }
  expect tab.name_of(css("#bar-3")) == "Observation 1, Day 3 12:00 to 14:00"
}

test "a double click stays in its gap, though the next has a nearer place" {
  tab = open_activities([observation(1, :camera, 0, 2040), observation(2, :camera, 2190, 2200)])
  double_click_at(tab, 2160.0)
  expect tab.name_of(css("#bar-3")) == "Observation 1, Day 2 10:30 to 12:30"
}
