import test_tabs { BrowserTab, css, open_tab, wait }
import ./helpers { in_lane, verdict }

with test_tabs

test "a double click on an answer only answers the question" {
  (answer, outcome) = each(("Keep this plan", "11,869 Mb lost"), ("Replace", "22,960 Mb lost"))
  tab = open_tab("/")
  for target in [css("#bar-19"), "Cancel this pass", "Start from", "Mars at its farthest"] {
    tab.click(target)
  }

  tab.double_click(answer)
  expect tab.count(css(".bar")) == 24 and verdict(tab) == outcome
  if answer == "Replace" { tab.click("Undo") }
  expect verdict(tab) == "11,869 Mb lost"
}

test "a double click in a menu or the help adds nothing to the lane behind, but one in a lane does" {
  tab = open_tab("/")
  tab.click("Add")
  tab.double_click("Madrid pass")
  expect tab.count(css(".bar")) == 25 and verdict(tab) == "3,200 Mb lost"
  expect tab.name_of(in_lane("Madrid", "#bar-25")) == "Pass 7, Day 1 10:00 to 14:00"
  tab.click("Undo")
  expect verdict(tab) == "3,827 Mb lost"

  tab.click("Help")
  tab.double_click("Close")
  expect tab.count(css(".bar")) == 24

  lane = in_lane("Camera", ".bars")
  tab.point_at(lane, tab.bounding_box(lane).width * 3905.0 / 4320.0, 40.0)
  tab.double_click(lane)
  expect tab.count(css(".bar")) == 25
  expect tab.name_of(in_lane("Camera", "#bar-25")) == "Observation 1, Day 3 17:00 to 19:00"
}
