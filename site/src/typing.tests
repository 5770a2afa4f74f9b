import json
import test_tabs { BrowserTab, css, open_tab, wait }
import ./helpers {
  Pointer, bar, begin_drag, in_lane, left_grip, middle_of, open_for, right_grip, saved_plan,
  saved_text, scroll_to_foot, set_deadline, times_of, verdict,
}
import ./rules/activity { Activity }
import ./rules/helpers as rules_helpers { observation, plan_of }
import ./rules/plan { Plan }

with test_tabs

test "one click after typing a deadline sets it and finds a pass" {
  tab = open_tab("/")
  tab.click(bar("Valles Marineris"))
  tab.type("Time needed by", "20:00")
  tab.hover("Find a pass")
  tab.pointer_down()
  wait(100ms)
  tab.pointer_up()
  wait(100ms)
  expect tab.texts(css("#standing span")) == ["Needed by Day 2 20:00"]
  expect tab.texts(css("#offers p"))
    == ["Day 2 01:00 to 02:40", "No single pass will do", "Day 1 23:10 to Day 2 01:40"]
}

test "one tap after typing a deadline sets it and cancels the observation" {
  tab = open_for(:finger)
  tab.resize(390, 800)
  tab.tap(bar("Valles Marineris"))
  tab.type("Time needed by", "20:00")

  // With the verdict in view, its new lines push the button down.
  tab.scroll_by("Time needed by", 0.0, -150.0)
  tab.tap("Cancel this observation")
  expect tab.is_visible("Restore this observation") and verdict(tab) == "627 Mb lost"
  expect tab.value("Day needed by") == "2" and tab.value("Time needed by") == "20:00"
}

// Selects a bar, types in a field, and presses a control at the foot of a tablet's page. Returns
// what the page then shows and has saved, and whether a field has the focus.
fn press_after_typing(
  tab: BrowserTab,
  entry: (Str, Str, Str, Text),
  pointer: Pointer,
  is_entered: Bool,
) -> (Text, Text?, Bool) {
  (name, field, text, control) = entry
  tab.resize(1024, 1366)
  for target in ["Pass costs", bar(name)] { tab.click(target) }
  tab.type(field, text)
  if is_entered { tab.press("enter") }
  scroll_to_foot(tab)
  (x, y) = middle_of(tab, control)
  pointer.down(tab, x, y)
  wait(50ms)
  pointer.up(tab)
  wait(100ms)
  (tab.screen(), saved_text(tab), tab.count(css("input:focus")) > 0)
}

test "a press after typing does what it would after Enter, wherever the saving moves its control" {
  set_time_limit(120s)
  pointer = each(Pointer.mouse, Pointer.finger)
  deadline = "Time needed by"
  entry = each(
    ("Valles Marineris", deadline, "20:00", "Find a pass"),
    ("Valles Marineris", deadline, "20:00", "Delete"),
    ("Valles Marineris", deadline, "20:00", "Orbit"),
    ("Valles Marineris", deadline, "20:00", css("label", text: "Minutes")),
    ("Valles Marineris", deadline, "20:00", css("tbody button", text: "Pass 3")),
    ("Valles Marineris", "New pass's Mb/min", "80", "Find a pass"),
    ("Pass 1", "Mb/min", "1", bar("Pass 2")),
    ("Pass 1", "Mb/min", "1", "Cancel this pass"),
  )
  expect press_after_typing(open_tab("/"), entry, pointer, false)
    == press_after_typing(open_tab("/", browser: "other"), entry, pointer, true)
}

test "a button that's pressed after typing works on the plan with that typing saved" {
  tab = open_tab("/")
  set_deadline(tab, "Valles Marineris", 2, "20:00")
  tab.type("Name", "Canyon")
  tab.click("Clear the deadline")
  expect tab.value("Name") == "Canyon" and tab.value("Time needed by") == ""

  tab.type("Name", "Rift")
  tab.click("Undo")
  expect tab.value("Name") == "Canyon" and tab.value("Time needed by") == ""
}

test "there's no search if the typing that the press saves leaves no need for a pass" {
  tab = open_tab("/")
  tab.click(bar("Valles Marineris"))
  tab.type("Mb/min", "1")
  expect tab.count(css("#search-form")) == 1
  tab.click("Find a pass")
  wait(100ms)
  expect verdict(tab) == "627 Mb lost" and tab.count(css("#search-form, .offer")) == 0
}

test "Escape drops what's typed, and a click on Download saves it first" {
  tab = open_tab("/")
  tab.click(bar("Valles Marineris"))
  tab.type("Mb/min", "77")
  tab.press("escape")
  expect saved_text(tab) is none and tab.is_disabled("Undo")
  tab.click(bar("Valles Marineris"))
  expect tab.value("Mb/min") == "40"

  tab.type("Mb/min", "77")
  tab.click("Download this plan")
  downloaded = json.decode<Plan>(tab.downloads()[0].text())
  expect downloaded.activities.first_where(it => it.name == "Valles Marineris")?.rate == 77
  expect verdict(tab) == "10,487 Mb lost"
}

test "a half-typed name goes to its own activity when another is selected" {
  tab = open_tab("/")
  tab.click(bar("Jezero delta"))
  tab.type("Name", "Next to x")
  tab.click(bar("Olympus Mons"))
  expect tab.texts(in_lane("Camera", ".name"))[..2] == ["Next to x", "Olympus Mons"]
  expect tab.value("Name") == "Olympus Mons"
}

fn drag_to_the_right(tab: BrowserTab, pointer: Pointer, target: Str) {
  (x, y) = middle_of(tab, target)
  pointer.down(tab, x, y)
  pointer.move_on(tab, target, 75.0, 8.0)
  pointer.up(tab)
}

test "whatever is typed is kept, however a pointer goes on to something else" {
  set_time_limit(120s)
  (pointer, is_drag, target) = each(
    (Pointer.mouse, false, bar("Target 2")),
    (Pointer.finger, false, bar("Target 2")),
    (Pointer.finger, false, Text("Recorder")),
    (Pointer.finger, false, Text("Close details")),
    (Pointer.mouse, true, bar("Target 2")),
    (Pointer.finger, true, bar("Target 2")),
    (Pointer.finger, true, left_grip("Target 2")),
    (Pointer.finger, true, right_grip("Target 2")),
  )
  plan = plan_of([observation(1, :camera, 0, 200), observation(2, :radar, 300, 500)])
  tab = open_for(:finger, plan: plan)
  entries = [("Name", "Phobos"), ("Start", "2:00"), ("Minutes", "300"), ("Mb/min", "7")]
  for (field, text) in entries {
    tab.click(in_lane("Camera", ".bar"))
    tab.type(field, text)
    if is_drag { drag_to_the_right(tab, pointer, target) } else { pointer.click(tab, target) }
  }

  expect saved_plan(tab).activity(1)
    == Activity { ..observation(1, :camera, 120, 420, 7), name: "Phobos" }
}

test "a half-typed name isn't lost when its bar is dragged" {
  tab = open_tab("/")
  tab.click(bar("Valles Marineris"))
  tab.type("Name", "Canyon")
  begin_drag(tab, bar("Valles Marineris"), 480, "Camera")
  tab.pointer_up()
  expect times_of(tab, "Canyon") == "Day 2 14:00 to 17:00"
  tab.click("Undo")
  expect times_of(tab, "Canyon") == "Day 2 06:00 to 09:00"
}

test "a half-typed name isn't lost when a finger drags another bar" {
  tab = open_for(:finger)
  tab.tap(bar("Valles Marineris"))
  tab.type("Name", "Canyon")
  tab.finger_down(bar("Pass 3"), 25.0, 8.0)
  tab.finger_move(in_lane("Madrid", ".track"), 260.0, 15.0)
  tab.finger_up()
  expect times_of(tab, "Canyon") == "Day 2 06:00 to 09:00"
}
