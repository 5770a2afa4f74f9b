import json
import test_tabs { BrowserTab, css, open_tab, wait }
import ./helpers {
  Pointer, bar, below_bars, double_click_at, in_lane, middle_of, open_for, open_plan, saved_text,
  scroll_to_foot, set_deadline, times_of, verdict,
}
import ./rules/plan { Plan }
import ./rules/recorder { Instrument }
import ./rules/sky { Station }
import ./scenarios { Scenario }

with test_tabs

test "a double click on an answer only answers the question" {
  (answer, outcome) = each(("Keep this plan", "11,869 Mb lost"), ("Replace", "22,960 Mb lost"))
  tab = open_tab("/")
  for target in [bar("Pass 1"), "Cancel this pass", "Start from", "Mars at its farthest"] {
    tab.click(target)
  }

  tab.double_click(answer)
  expect tab.count(css(".bar")) == 24 and verdict(tab) == outcome
  if answer == "Replace" { tab.click("Undo") }
  expect verdict(tab) == "11,869 Mb lost"
}

test "a double click in a menu or the help adds nothing to the lane behind, but one in a lane does" {
  tab = open_tab("/")
  tab.click("Add")
  tab.double_click("Madrid pass")
  expect tab.count(css(".bar")) == 25 and verdict(tab) == "3,200 Mb lost"
  expect times_of(tab, "Pass 7", lane: "Madrid") == "Day 1 10:00 to 14:00"
  tab.click("Undo")
  expect verdict(tab) == "3,827 Mb lost"

  tab.click("Help")
  tab.double_click("Close")
  expect tab.count(css(".bar")) == 24

  double_click_at(tab, "Camera", 3905.0)
  expect tab.count(css(".bar")) == 25
  expect times_of(tab, "Observation 1", lane: "Camera") == "Day 3 17:00 to 19:00"
}

test "a double click on a lane while a menu is open only closes the menu" {
  tab = open_tab("/")
  tab.click("Add")
  expect tab.is_visible("Madrid pass")

  // The menu's backdrop covers the lane, so this aims at a point of the window.
  lane = tab.bounding_box(in_lane("Camera", ".bars"))
  Pointer.mouse.move(tab, lane.x + lane.width * 3905.0 / 4320.0, lane.y + below_bars)
  tab.double_click(css("html"))
  expect not tab.is_visible("Madrid pass") and tab.count(css(".bar")) == 24
}

test "a double click on Undo or Redo takes two steps" {
  tab = open_tab("/")
  tab.click(bar("Valles Marineris"))
  for _ in 0..3 { tab.press("right") }
  tab.double_click("Undo")
  expect times_of(tab, "Valles Marineris") == "Day 2 06:10 to 09:10"
  tab.double_click("Redo")
  expect times_of(tab, "Valles Marineris") == "Day 2 06:30 to 09:30"
}

// The way to each dialog's button and each menu's item.
fn routes_to_buttons_that_close() -> List<List<Text>> {
  var routes: List<List<Text>> = [["Help", "Close"]]
  for scenario in Scenario.all { routes.push(["Start from", scenario.label]) }
  for answer in ["Keep this plan", "Replace", "Download and replace"] {
    routes.push(["Start from", "Mars at its farthest", answer])
  }

  for instrument in Instrument.all { routes.push(["Add", "{instrument.label} observation"]) }
  for station in Station.all { routes.push(["Add", "{station.label} pass"]) }
  routes
}

test "whatever is behind a dialog's button or a menu's item, a double click does what one click does" {
  set_time_limit(120s)

  // The first window has lanes behind the dialogs, and the others have Orbit's sliders.
  (width, height) = each((1280, 800), (1024, 1330), (1024, 1950))
  var plan = Scenario.busy.plan()
  plan.set_canceled(19, true)
  tab = open_plan(plan)
  tab.resize(width, height)
  before = saved_text(tab)
  for route in routes_to_buttons_that_close() {
    var results = List<Text?>()
    for is_double in [false, true] {
      tab.click("Orbit")
      last = route.size - 1
      for target in route[..last] { tab.click(target) }
      if is_double { tab.double_click(route[last]) } else { tab.click(route[last]) }
      results.push(saved_text(tab))

      if tab.is_visible("Keep this plan") { tab.click("Keep this plan") }
      if tab.is_enabled("Undo") { tab.click("Undo") }
      expect saved_text(tab) == before
    }

    expect results[1] == results[0]
  }
}

test "one click after typing a deadline sets it and finds a pass" {
  tab = open_tab("/")
  tab.click(bar("Valles Marineris"))
  tab.type("Time needed by", "20:00")
  tab.hover("Find a pass")
  tab.pointer_down()
  wait(100ms)
  tab.pointer_up()
  wait(100ms)
  expect tab.texts(css("#standing span")) == ["Needed by Day 2 20:00"]
  expect tab.texts(css("#offers p"))
    == ["Day 2 01:00 to 02:40", "No single pass will do", "Day 1 23:10 to Day 2 01:40"]
}

test "one tap after typing a deadline sets it and cancels the observation" {
  tab = open_for(:finger)
  tab.resize(390, 800)
  tab.tap(bar("Valles Marineris"))
  tab.type("Time needed by", "20:00")

  // With the verdict in view, its new lines push the button down.
  tab.scroll_by("Time needed by", 0.0, -150.0)
  tab.tap("Cancel this observation")
  expect tab.is_visible("Restore this observation") and verdict(tab) == "627 Mb lost"
  expect tab.value("Day needed by") == "2" and tab.value("Time needed by") == "20:00"
}

// Selects a bar, types in a field, and presses a control at the foot of a tablet's page. Returns
// what the page then shows and has saved, and whether a field has the focus.
fn press_after_typing(
  tab: BrowserTab,
  entry: (Str, Str, Str, Text),
  pointer: Pointer,
  is_entered: Bool,
) -> (Text, Text?, Bool) {
  (name, field, text, control) = entry
  tab.resize(1024, 1366)
  for target in ["Pass costs", bar(name)] { tab.click(target) }
  tab.type(field, text)
  if is_entered { tab.press("enter") }
  scroll_to_foot(tab)
  (x, y) = middle_of(tab, control)
  pointer.down(tab, x, y)
  wait(50ms)
  pointer.up(tab)
  wait(100ms)
  (tab.screen(), saved_text(tab), tab.count(css("input:focus")) > 0)
}

test "a press after typing does what it would after Enter, wherever the saving moves its control" {
  set_time_limit(120s)
  pointer = each(Pointer.mouse, Pointer.finger)
  deadline = "Time needed by"
  entry = each(
    ("Valles Marineris", deadline, "20:00", "Find a pass"),
    ("Valles Marineris", deadline, "20:00", "Delete"),
    ("Valles Marineris", deadline, "20:00", "Orbit"),
    ("Valles Marineris", deadline, "20:00", css("label", text: "Minutes")),
    ("Valles Marineris", deadline, "20:00", css("tbody button", text: "Pass 3")),
    ("Valles Marineris", "New pass's Mb/min", "80", "Find a pass"),
    ("Pass 1", "Mb/min", "1", bar("Pass 2")),
    ("Pass 1", "Mb/min", "1", "Cancel this pass"),
  )
  expect press_after_typing(open_tab("/"), entry, pointer, false)
    == press_after_typing(open_tab("/", browser: "other"), entry, pointer, true)
}

test "a button that's pressed after typing works on the plan with that typing saved" {
  tab = open_tab("/")
  set_deadline(tab, "Valles Marineris", 2, "20:00")
  tab.type("Name", "Canyon")
  tab.click("Clear the deadline")
  expect tab.value("Name") == "Canyon" and tab.value("Time needed by") == ""

  tab.type("Name", "Rift")
  tab.click("Undo")
  expect tab.value("Name") == "Canyon" and tab.value("Time needed by") == ""
}

test "there's no search if the typing that the press saves leaves no need for a pass" {
  tab = open_tab("/")
  tab.click(bar("Valles Marineris"))
  tab.type("Mb/min", "1")
  tab.click("Find a pass")
  wait(100ms)
  expect verdict(tab) == "627 Mb lost" and tab.count(css("#finder, .offer")) == 0
}

test "Escape drops what's typed, and a click on Download saves it first" {
  tab = open_tab("/")
  tab.click(bar("Valles Marineris"))
  tab.type("Mb/min", "77")
  tab.press("escape")
  expect saved_text(tab) is none and tab.is_disabled("Undo")
  tab.click(bar("Valles Marineris"))
  expect tab.value("Mb/min") == "40"

  tab.type("Mb/min", "77")
  tab.click("Download this plan")
  downloaded = json.decode<Plan>(tab.downloads()[0].text())
  expect downloaded.activities.first_where(it => it.name == "Valles Marineris")?.rate == 77
  expect verdict(tab) == "10,487 Mb lost"
}
