import json
import test_tabs { BrowserTab, css, open_tab }
import ./helpers {
  bar, begin_drag, column, drawn_spans, enter, headings, headline, in_lane, open_activities,
  open_file, select, set_deadline, times_of, verdict,
}
import ./rules/helpers as rules_helpers { needed_by, observation, pass, plan_of }

with test_tabs

fn standing(tab: BrowserTab) -> List<Text> { tab.texts(css("#standing > *")) }

fn marked_minutes(tab: BrowserTab, lane: Str) -> List<Int> {
  drawn_spans(tab, in_lane(lane, ".deadline")).map(((left, right)) => (left + right) / 2)
}

test "a deadline is set, saved and undone like any edit, and only an observation has one" {
  tab = open_tab("/")
  expect tab.count(css(".deadline")) == 0
  set_deadline(tab, "Jezero delta", 1, "9")
  expect standing(tab) == ["Needed by Day 1 09:00", "33 min to spare"]
  tab.click("Undo")
  expect standing(tab) == ["Needed by Day 1 23:59", "15 h 32 min to spare"]
  tab.click("Undo")
  expect standing(tab).is_empty() and tab.is_disabled("Undo")

  for _ in 0..2 { tab.click("Redo") }
  tab.reload()
  select(tab, "Jezero delta")
  expect (tab.value("Day needed by"), tab.value("Time needed by")) == ("1", "09:00")
  tab.press_in(bar("Pass 1"), "enter")
  expect tab.is_visible("Cancel this pass") and not tab.is_visible("Time needed by")
}

test "a deadline can be the plan's first minute or its last, and a bad time is refused" {
  tab = open_tab("/")
  set_deadline(tab, "Jezero delta", 1, "0:00")
  expect standing(tab) == ["Needed by Day 1 00:00", "8 h 27 min late"]
  set_deadline(tab, "Jezero delta", 3, "23:59")
  enter(tab, "Time needed by", "24:00")
  expect tab.is_visible("Write a time from 00:00 to 23:59.")
  expect tab.value("Time needed by") == "23:59"
  expect standing(tab) == ["Needed by Day 3 23:59", "63 h 32 min to spare"]
}

test "a time alone is on the day when the observation ends, and there are three ways to clear it" {
  tab = open_tab("/")
  select(tab, "Gale crater")
  for way in 0..3 {
    enter(tab, "Time needed by", "12:32")
    expect standing(tab) == ["Needed by Day 2 12:32", "5 min late"]
    match way {
      0 => tab.click("Clear the deadline")
      1 => tab.type("Day needed by", "No deadline")
      else => enter(tab, "Time needed by", " ")
    }

    expect standing(tab).is_empty() and tab.count(css(".deadline")) == 0
    expect tab.value("Time needed by") == "" and tab.is_disabled("Clear the deadline")
  }
}

test "a deadline is marked in its lane, and stays put when its bar is moved or canceled" {
  tab = open_activities([
    needed_by(observation(1, :camera, 0, 100, rate: 40), 480),
    pass(2, :madrid, 240, 480, rate: 40),
  ])
  expect marked_minutes(tab, "Camera") == [480] and tab.count(css(".deadline.met")) == 1
  begin_drag(tab, bar("Target 1"), 600, "Camera")
  tab.pointer_up()
  expect times_of(tab, "Target 1") == "Day 1 10:00 to 11:40"
  expect marked_minutes(tab, "Camera") == [480] and tab.count(css(".deadline.unmet")) == 1

  tab.click("Cancel this observation")
  expect marked_minutes(tab, "Camera") == [480] and tab.count(css(".met, .unmet")) == 0
  expect standing(tab).is_empty() and tab.value("Time needed by") == "08:00"
}

test "a file keeps its deadlines, and is refused for one that's out of range or on a pass" {
  plan = plan_of([needed_by(observation(1, :radar, 0, 10), 4319), pass(2, :madrid, 60, 70)])
  text = json.encode(plan)
  tab = open_tab("/")
  open_file(tab, each(text.replace("4319", "4320"), text.replace(`"id":2`, `"id":2,"needed_by":9`)))
  expect tab.is_visible("That file isn't a valid plan.") and tab.is_disabled("Undo")

  open_file(tab, text)
  tab.click("Download this plan")
  expect tab.count(css(".deadline")) == 1 and tab.downloads()[0].text() == text
}

// The arrival table's deadlines, each followed by how it stands.
fn tabled(tab: BrowserTab) -> List<Text> { column(tab, "Needed by", inside: "div > *") }

test "the table and the summary give each deadline, and a canceled one isn't counted" {
  set_time_limit(120s)
  tab = open_tab("/")
  expect tab.count(css("#deadlines-met")) == 0 and headings(tab).size == 7
  for (name, day, time, reading) in [
    ("Valles Marineris", 3, "00:00", "Missed"),
    ("Jezero delta", 1, "09:00", "33 min to spare"),
    ("Olympus Mons", 1, "21:15", "Just in time"),
    ("North polar cap", 2, "00:00", "15 h 40 min late"),
  ] {
    set_deadline(tab, name, day, time)
    expect standing(tab) == ["Needed by Day {day} {time}", reading]
  }

  for _ in 0..2 {
    expect tabled(tab) == [
      "Day 1 09:00", "33 min to spare", "Day 2 00:00", "15 h 40 min late",
      "Day 1 21:15", "Just in time", "Day 3 00:00", "Missed",
    ]
    expect verdict(tab) == "3,827 Mb lost"
    expect tab.texts(css("#deadlines-met")) == ["Deadlines met: 2 of 4"]
    expect tab.texts(css("#unmet li > *"))
      == ["North polar cap", "15 h 40 min late", "Valles Marineris", "Missed"]
    tab.reload()
  }

  tab.click(css("#unmet button", text: "Valles Marineris"))
  expect tab.is_focused(bar("Valles Marineris")) and headline(tab) == "Day 2 13:27"
  tab.click("Cancel this observation")
  expect tab.is_visible("Deadlines met: 2 of 3")
    and tab.texts(css("#unmet button")) == ["North polar cap"]
  expect tabled(tab)[6..] == ["Day 3 00:00"]
}

test "the table can be sorted by deadline, and outlasts the last of them" {
  tab = open_activities([
    needed_by(observation(1, :radar, 0, 10), 2000),
    needed_by(observation(2, :radar, 10, 20), 900),
  ])
  tab.click(css("th button", text: "Needed by"))
  expect tab.texts(css("tbody button")) == ["Target 2", "Target 1"]
  for name in ["Target 1", "Target 2"] {
    select(tab, name)
    tab.click("Clear the deadline")
  }

  expect headings(tab).size == 7 and tab.count(css("tbody tr")) == 2
  expect tab.count(css("#deadlines-met")) == 0
}

fn costs(tab: BrowserTab) -> List<Text> { column(tab, "Cost of canceling") }

// The observations that the selected pass's details blame for a missed deadline.
fn blamed(tab: BrowserTab) -> List<Text> {
  tab.texts(css("#setbacks li > *"))
    .chunks(2)
    .list()
    .filter(it => it[1].ends_with(", deadline missed"))
    .map(it => it[0])
}

test "a pass's cost counts the deadlines that depend on it, even once it's canceled" {
  set_time_limit(120s)
  tab = open_tab("/")
  set_deadline(tab, "Jezero delta", 1, "09:00")
  set_deadline(tab, "Olympus Mons", 2, "00:00")
  tab.click("Pass costs")
  expect costs(tab) == [
    "8,042 Mb lost, 2 deadlines missed", "6,522 Mb lost, 1 deadline missed",
    "12,433 Mb lost, 900 Mb left aboard", "1,753 Mb lost", "600 Mb lost, 1,693 Mb left aboard",
    "10,500 Mb left aboard",
  ]

  select(tab, "Pass 1")
  expect blamed(tab).sorted() == ["Jezero delta", "Olympus Mons"]
  select(tab, "Pass 2")
  tab.click("Cancel this pass")
  expect costs(tab)[1] == "6,522 Mb lost, 1 deadline missed" and blamed(tab) == ["Olympus Mons"]
  expect headline(tab) == "6,522 Mb lost, 1 deadline missed"
  expect tab.texts(css("#unmet li > *")) == ["Olympus Mons", "12 h 42 min late"]
}

test "a missed deadline is more than a delay, unless it's missed either way" {
  tab = open_activities([
    needed_by(observation(1, :camera, 0, 100, rate: 40), 480),
    pass(2, :madrid, 240, 480, rate: 40),
    pass(3, :goldstone, 600, 840, rate: 40),
  ])
  select(tab, "Target 1")
  expect standing(tab) == ["Needed by Day 1 08:00", "2 h 20 min to spare"]
  tab.click("Pass costs")
  expect costs(tab) == ["1 deadline missed", "Nothing"]
  expect column(tab, "Longest delay if canceled") == ["6 h 44 min", "–"]

  enter(tab, "Time needed by", "05:39")
  expect standing(tab)[1] == "1 min late" and costs(tab) == ["Only delays", "Nothing"]
}
