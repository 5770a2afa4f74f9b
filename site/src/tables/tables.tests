import json
import test_tabs { BrowserTab, css, open_tab }
import ../helpers {
  bar, column, headings, open_activities, open_file, open_plan, select, set_deadline, start_from,
  store_plan,
}
import ../rules/activity { Activity }
import ../scenarios { Scenario }
import ../rules/helpers as rules_helpers { observation, pass, plan_of }

with test_tabs

fn row(tab: BrowserTab, number: Int) -> List<Text> {
  tab.texts(css("tbody tr:nth-child({number}) > *"))
}

test "each table has its columns in order, and a deadline's comes last" {
  tab = open_tab("/")
  set_deadline(tab, "Jezero delta", 1, "09:00")
  expect headings(tab) == [
    "Observation", "Instrument", "Starts", "Recorded", "Lost", "Left aboard", "Reaches Earth",
    "Needed by",
  ]
  tab.click("Pass costs")
  expect headings(tab) == [
    "Pass",
    "Ground station",
    "Starts",
    "Receives",
    "Cost of canceling",
    "Longest delay if canceled",
  ]
}

test "every observation has an arrival time, and they can be sorted by it" {
  tab = open_tab("/")
  expect column(tab, "Reaches Earth").count(it => it.starts_with("Day ")) == 18
  tab.click(css("th button", text: "Reaches Earth"))
  expect row(tab, 1)
    == ["Jezero delta", "Camera", "Day 1 01:00", "4,800 Mb", "0 Mb", "0 Mb", "Day 1 08:27"]

  tab.click(bar("Pass 6"))
  tab.press("x")
  expect row(tab, 16)
    == ["Hellas dunes", "Camera", "Day 3 11:00", "4,800 Mb", "0 Mb", "4,800 Mb", "After day 3"]
  expect column(tab, "Lost").filter(it => it != "0 Mb") == ["3,200 Mb", "627 Mb"]
}

// These figures come from a separate program that queues the sample one megabit at a time.
test "every pass has a cost" {
  tab = open_tab("/")
  tab.click("Pass costs")
  expect column(tab, "Receives")
    == ["9,760 Mb", "8,240 Mb", "20,800 Mb", "8,560 Mb", "5,873 Mb", "10,500 Mb"]
  expect column(tab, "Cost of canceling") == [
    "8,042 Mb lost", "6,522 Mb lost", "12,433 Mb lost, 900 Mb left aboard", "1,753 Mb lost",
    "600 Mb lost, 1,693 Mb left aboard", "10,500 Mb left aboard",
  ]

  select(tab, "Pass 3")
  expect tab.texts(css("#setbacks span")).has("29 h 40 min later")
  tab.click("Cancel this pass")
  expect row(tab, 3) == [
    "Pass 3",
    "Goldstone",
    "Day 2 10:00",
    "Canceled",
    "12,433 Mb lost, 900 Mb left aboard",
    "29 h 40 min, some past day 3",
  ]
}

test "a delay says when data is put off until after the plan, even once the pass is canceled" {
  tab = open_tab("/")
  tab.click("Pass costs")
  expect column(tab, "Longest delay if canceled") == [
    "29 h 6 min", "16 h 11 min", "29 h 40 min, some past day 3", "21 h 23 min",
    "13 h 1 min, some past day 3", "Past day 3",
  ]

  select(tab, "Pass 6")
  tab.click("Cancel this pass")
  expect row(tab, 6)
    == ["Pass 6", "Canberra", "Day 3 18:00", "Canceled", "10,500 Mb left aboard", "Past day 3"]
}

test "with Mars at its farthest, Pass 3 receives half as much and costs less" {
  tab = open_tab("/")
  start_from(tab, :far)
  tab.click("Pass costs")
  expect row(tab, 3) == [
    "Pass 3",
    "Goldstone",
    "Day 2 10:00",
    "10,400 Mb",
    "5,300 Mb lost, 5,100 Mb left aboard",
    "22 h 21 min, some past day 3",
  ]
}

test "an observation that stays aboard is delayed, even if no more is aboard in all" {
  activities = [
    observation(1, :radar, 0, 100, rate: 50),
    observation(2, :radar, 720, 820, rate: 50),
    pass(3, :madrid, 240, 480, rate: 40),
  ]
  tab = open_activities(activities)
  tab.click("Pass costs")
  expect column(tab, "Cost of canceling") == ["5,000 Mb lost"]
  expect column(tab, "Longest delay if canceled") == ["Past day 3"]

  // The second observation is lost without Madrid, which isn't a delay.
  later = open_activities(activities + [pass(4, :canberra, 960, 1260, rate: 40)])
  later.click("Pass costs")
  expect column(later, "Longest delay if canceled") == ["12 h 50 min", "Past day 3"]
}

test "the passes on a second page have their costs too" {
  // Only the last pass comes after the observation.
  passes = List.filled_by(26, n => pass(n, :madrid, 60 + n * 20, 70 + n * 20))
  tab = open_tab("/")
  store_plan(tab, plan_of(passes + [observation(99, :radar, 540, 550)]))
  tab.click("Pass costs")
  expect column(tab, "Cost of canceling") == List.filled(25, "Nothing")
  tab.click("Next page")
  expect column(tab, "Cost of canceling") == ["100 Mb left aboard"]
}

test "after showing 50 rows a page, someone can go back to 25" {
  tab = open_tab("/")
  passes = List.filled_by(30, n => pass(n, :madrid, n * 10, n * 10 + 10))
  store_plan(tab, plan_of(passes))
  tab.click("Pass costs")
  for size in ["50", "25"] { tab.type("Rows per page", size) }
  expect tab.count(css("tbody tr")) == 25
}

// Whether every column of the table that's showing can be seen without scrolling sideways.
fn fits(tab: BrowserTab) -> Bool {
  panel = tab.bounding_box(css("section:has(table) [role=tabpanel]"))
  tab.bounding_boxes(css("tbody tr > *")).all(it => it.x + it.width <= panel.x + panel.width + 0.5)
}

test "a name of 80 W's leaves every column in view, and a blank one is listed as Unnamed" {
  name = "W".repeat(80)
  tab = open_tab("/")
  open_file(tab, json.encode(plan_of([
    Activity { ..observation(1, :radar, 0, 100), name },
    Activity { ..pass(2, :madrid, 240, 480), name },
    Activity { ..observation(3, :radar, 200, 300), name: "  " },
  ])))
  expect tab.texts(css("tbody button")) == [name, "Unnamed"] and fits(tab)
  tab.click("Pass costs")
  expect tab.texts(css("tbody button")) == [name] and fits(tab)
}

test "no name puts a figure out of view, in either table or a window of any width" {
  set_time_limit(120s)

  // Rows are cards at 320, and a table has the least room at 780 and, beside the panels, at 1120.
  width = each(320, 780, 1120, 1280)
  tab = open_tab("/")
  tab.resize(width, 600)
  for name in ["W".repeat(3000), "Olympus Mons ".repeat(200), "火".repeat(80), "A"] {
    // The sample's costs and delays are as long as any.
    var plan = Scenario.busy.plan()
    for activity in copy plan.activities { expect plan.put(Activity { ..activity, name }) }
    store_plan(tab, plan)
    for report in ["Arrival times", "Pass costs"] {
      tab.click(report)
      expect fits(tab) and not tab.overflows_horizontally(css("html"))
      expect tab.bounding_boxes(css("tbody tr")).all(it => it.height < 300.0)
    }
  }
}

test "deadlines put no figure out of view either" {
  set_time_limit(120s)
  var plan = Scenario.busy.plan()
  for at, it in plan.observations() {
    name = "Olympus Mons ".repeat(at * 2 + 1)
    expect plan.put(Activity { ..it, name, needed_by: if at % 2 == 0 { 0 } else { 4319 } })
  }

  tab = open_plan(plan)
  for report in ["Arrival times", "Pass costs"] {
    tab.click(report)
    for width in [320, 770, 780, 860, 1120, 1280] {
      tab.resize(width, 600)
      expect fits(tab) and not tab.overflows_horizontally(css("html"))
    }
  }
}
