import json
import test_tabs { BrowserTab, css, open_tab }
import ./helpers { bar, enter, open_file, open_plan, saved_plan, saved_text, store_plan, times_of }
import ./rules/helpers as rules_helpers { observation, plan_of }

with test_tabs

test "a tab that missed another's change doesn't save over it" {
  ours = observation(1, :radar, 0, 10)
  tab = open_plan(plan_of([ours]))
  theirs = plan_of([ours, observation(2, :camera, 0, 10)])
  store_plan(tab, theirs, is_heard: false)
  tab.press_in(bar("Target 1"), "right")
  tab.reload()
  expect tab.count(css(".bar")) == 2
}

test "an edit can be undone if the save that its tab missed was of the plan on show" {
  tab = open_tab("/")
  store_plan(tab, Scenario.busy.plan(), is_heard: false)
  tab.press_in(bar("Jezero delta"), "right")
  expect times_of(tab, "Jezero delta") == "Day 1 01:10 to 03:10"
  tab.click("Undo")
  expect saved_plan(tab) == Scenario.busy.plan()
}

type Edit = nudge | rename | cancel | delete | add | slide | start_over | open | undo | redo

fn make(tab: BrowserTab, change: Edit) {
  match change {
    :nudge => tab.press_in(bar("Target 1"), "right")
    :rename => enter(tab, "Name", "Phobos")
    :cancel => tab.click("Cancel this observation")
    :delete => tab.click("Delete")
    :add => for target in ["Add", "Weather observation"] { tab.click(target) }
    :slide => {
      tab.click("Orbit")
      tab.type("One orbit", "480")
    }
    :start_over => for target in ["Start from", "A blank plan", "Replace"] { tab.click(target) }
    :open => {
      open_file(tab, json.encode(plan_of([])))
      tab.click("Replace")
    }
    :undo => tab.click("Undo")
    :redo => tab.click("Redo")
  }
}

test "no kind of edit replaces a saved plan that its tab hasn't shown" {
  set_time_limit(120s)

  // This leaves an observation selected, with a step to undo and one to redo.
  tab = open_plan(plan_of([observation(1, :radar, 0, 10)]))
  for key in ["right", "right", "ctrl+z"] { tab.press_in(bar("Target 1"), key) }

  theirs = json.encode(plan_of([observation(1, :radar, 60, 70), observation(2, :camera, 0, 10)]))
  tab.store(:local, "plan", theirs, is_heard: false)
  make(tab, Edit.all[each(0..Edit.all.size)])
  expect saved_text(tab) == theirs

  // The tab says so and catches up, and can then be used again.
  expect tab.texts(css(".name[aria-hidden]")) == ["Target 2", "Target 1"]
  expect tab.is_visible("Another tab has changed the plan, so your change wasn't made.")
  expect not tab.is_visible("Undo brings back the plan that you had.")
  expect tab.is_disabled("Undo") and tab.is_disabled("Redo")
  make(tab, :nudge)
  tab.reload()
  expect times_of(tab, "Target 1") == "Day 1 01:10 to 01:20"
}

test "changes that couldn't be saved aren't mistaken for another tab's" {
  tab = open_plan(plan_of([observation(1, :radar, 0, 10)]))
  tab.set_storage_full(true)
  for key in ["right", "right", "right", "ctrl+z"] { tab.press_in(bar("Target 1"), key) }
  tab.set_storage_full(false)
  make(tab, :nudge)
  tab.reload()
  expect times_of(tab, "Target 1") == "Day 1 00:30 to 00:40"
}

test "planning goes on when the browser's storage is full" {
  tab = open_tab("/")
  tab.set_storage_full(true)
  tab.press_in(bar("Jezero delta"), "right")
  expect times_of(tab, "Jezero delta") == "Day 1 01:10 to 03:10"
}
