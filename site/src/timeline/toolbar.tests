import test_tabs { BrowserTab, css, open_tab, wait }
import ../helpers {
  Pointer, bar, begin_drag, in_lane, open_for, open_plan, set_low_sky, times_of, verdict,
}
import ../rules/helpers as rules_helpers { pass, plan_of }

with test_tabs

fn is_in_view(tab: BrowserTab, target: Str) -> Bool {
  tab.bounding_box(target).overlaps(tab.bounding_box(css("#scroller")))
}

test "adding twice puts the second activity beside the first" {
  tab = open_tab("/")
  tab.type("Playhead", "4320")
  for _ in 0..2 {
    tab.click("Add")
    tab.click("Radar observation")
  }

  expect tab.is_visible("Observation 1, Day 3 22:00 to 24:00")
  expect tab.is_focused("Observation 2, Day 3 20:00 to 22:00")
}

test "a new pass takes the first name that's free, and the usual length and rate" {
  tab = open_tab("/")
  for target in [bar("Pass 3"), "Delete"] { tab.click(target) }
  expect verdict(tab) == "16,260 Mb lost"
  for target in ["Add", "Goldstone pass"] { tab.click(target) }
  expect times_of(tab, "Pass 3", lane: "Goldstone") == "Day 1 08:20 to 12:20"
  expect tab.value("Mb/min") == "40" and verdict(tab) == "13,200 Mb lost"
}

test "a full lane takes no new pass, and none from another station" {
  tab = open_plan(plan_of([pass(1, :madrid, 0, 4311), pass(2, :canberra, 0, 60)]))
  tab.click("Add")
  tab.click("Madrid pass")
  expect tab.is_visible("There's no room left in the Madrid lane.")

  tab.click(bar("Pass 2"))
  tab.type("Station", "Madrid")
  expect tab.is_visible("That would overlap Pass 1, Day 1 00:00 to Day 3 23:51.")
  expect tab.count(in_lane("Madrid", ".bar")) == 1 and tab.is_disabled("Undo")
}

test "a lane with less room than a pass usually takes gets a shorter one" {
  tab = open_plan(plan_of([pass(1, :madrid, 0, 4200)]))
  tab.click("Add")
  tab.click("Madrid pass")
  expect not tab.is_visible("There's no room left in the Madrid lane.")
  expect tab.is_focused("Pass 2, Day 3 22:00 to 24:00")
}

test "zooming closes in on the selection, and a drag still goes by the ruler" {
  tab = open_tab("/")
  tab.click(bar("Hellas dunes"))
  for _ in 0..3 { tab.click("Zoom in") }
  expect is_in_view(tab, bar("Hellas dunes")) and not is_in_view(tab, bar("Polar avalanche"))

  begin_drag(tab, bar("Hellas dunes"), 30, "Camera")
  tab.pointer_up()
  expect times_of(tab, "Hellas dunes") == "Day 3 11:30 to 13:30"

  tab.click("Play")
  wait(300ms)
  expect is_in_view(tab, css(".playhead"))
}

test "the low sky's entry in the legend doesn't push the zoom buttons onto another row" {
  tab = open_tab("/")
  set_low_sky(tab, 60)
  for width in [600, 1280, 1320, 1366, 1440, 1473, 1920] {
    tab.resize(width, 800)
    expect (tab.bounding_box("Zoom in").y - tab.bounding_box("Play").y).abs() < 4.0
  }
}

test "on the narrowest phone, the speed menu has all the room that it takes in a wide window" {
  // A touch screen has larger words.
  tab = open_for(each(Pointer.mouse, Pointer.finger))
  tab.type("Speed", "10 min/s")
  whole = tab.bounding_box("Speed").width
  for width in [320, 340, 359, 360, 390] {
    tab.resize(width, 800)
    expect tab.bounding_box("Speed").width >= whole
    expect not tab.overflows_horizontally(css(".toolbar"))
  }
}
