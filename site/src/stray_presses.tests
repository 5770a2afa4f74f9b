import test_tabs { css, open_tab }
import ./helpers {
  Pointer, bar, below_bars, double_click_at, in_lane, open_plan, saved_text, times_of, verdict,
}
import ./rules/recorder { Instrument }
import ./rules/sky { Station }
import ./scenarios { Scenario }

with test_tabs

test "a double click on an answer only answers the question" {
  (answer, outcome) = each(("Keep this plan", "11,869 Mb lost"), ("Replace", "22,960 Mb lost"))
  tab = open_tab("/")
  for target in [bar("Pass 1"), "Cancel this pass", "Start from", "Mars at its farthest"] {
    tab.click(target)
  }

  tab.double_click(answer)
  expect tab.count(css(".bar")) == 24 and verdict(tab) == outcome
  if answer == "Replace" { tab.click("Undo") }
  expect verdict(tab) == "11,869 Mb lost"
}

test "a double click in a menu or the help adds nothing to the lane behind, but one in a lane does" {
  tab = open_tab("/")
  tab.click("Add")
  tab.double_click("Madrid pass")
  expect tab.count(css(".bar")) == 25 and verdict(tab) == "3,200 Mb lost"
  expect times_of(tab, "Pass 7", lane: "Madrid") == "Day 1 10:00 to 14:00"
  tab.click("Undo")
  expect verdict(tab) == "3,827 Mb lost"

  tab.click("Help")
  tab.double_click("Close")
  expect tab.count(css(".bar")) == 24

  double_click_at(tab, "Camera", 3905.0)
  expect tab.count(css(".bar")) == 25
  expect times_of(tab, "Observation 1", lane: "Camera") == "Day 3 17:00 to 19:00"
}

test "a double click on a lane while a menu is open only closes the menu" {
  tab = open_tab("/")
  tab.click("Add")
  expect tab.is_visible("Madrid pass")

  // The menu's backdrop covers the lane, so this aims at a point of the window.
  lane = tab.bounding_box(in_lane("Camera", ".bars"))
  Pointer.mouse.move(tab, lane.x + lane.width * 3905.0 / 4320.0, lane.y + below_bars)
  tab.double_click(css("html"))
  expect not tab.is_visible("Madrid pass") and tab.count(css(".bar")) == 24
}

test "a double click on Undo or Redo takes two steps" {
  tab = open_tab("/")
  tab.click(bar("Valles Marineris"))
  for _ in 0..3 { tab.press("right") }
  tab.double_click("Undo")
  expect times_of(tab, "Valles Marineris") == "Day 2 06:10 to 09:10"
  tab.double_click("Redo")
  expect times_of(tab, "Valles Marineris") == "Day 2 06:30 to 09:30"
}

// The way to each dialog's button and each menu's item.
fn routes_to_buttons_that_close() -> List<List<Text>> {
  var routes: List<List<Text>> = [["Help", "Close"]]
  for scenario in Scenario.all { routes.push(["Start from", scenario.label]) }
  for answer in ["Keep this plan", "Replace", "Download and replace"] {
    routes.push(["Start from", "Mars at its farthest", answer])
  }

  for instrument in Instrument.all { routes.push(["Add", "{instrument.label} observation"]) }
  for station in Station.all { routes.push(["Add", "{station.label} pass"]) }
  routes
}

test "whatever is behind a dialog's button or a menu's item, a double click does what one click does" {
  set_time_limit(120s)

  // The first window has lanes behind the dialogs, and the others have Orbit's sliders.
  (width, height) = each((1280, 800), (1024, 1330), (1024, 1950))
  var plan = Scenario.busy.plan()
  plan.set_canceled(19, true)
  tab = open_plan(plan)
  tab.resize(width, height)
  before = saved_text(tab)
  for route in routes_to_buttons_that_close() {
    var results = List<Text?>()
    for is_double in [false, true] {
      tab.click("Orbit")
      last = route.size - 1
      for target in route[..last] { tab.click(target) }
      if is_double { tab.double_click(route[last]) } else { tab.click(route[last]) }
      results.push(saved_text(tab))

      if tab.is_visible("Keep this plan") { tab.click("Keep this plan") }
      if tab.is_enabled("Undo") { tab.click("Undo") }
      expect saved_text(tab) == before
    }

    expect results[1] == results[0]
  }
}
