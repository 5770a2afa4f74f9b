import random
import test_tabs { BrowserTab, css, open_tab }
import ./helpers { bar, column, open_plan, times_of, verdict }
import ./rules/helpers as rules_helpers { observation, plan_of }

with test_tabs

const unmoved = "Day 1 01:00 to 03:00"
const moved = "Day 1 01:10 to 03:10"

test "a change can be undone and redone, and outlasts a reload" {
  tab = open_tab("/")
  tab.press_in(bar("Jezero delta"), "right")
  tab.press("ctrl+z")
  expect times_of(tab, "Jezero delta") == unmoved
  tab.press("ctrl+shift+z")
  tab.reload()
  expect times_of(tab, "Jezero delta") == moved
}

test "two tabs share the plan, and neither can undo the other's work" {
  (first, second) = (open_tab("/"), open_tab("/"))
  first.press_in(bar("Olympus Mons"), "right")
  second.press_in(bar("Jezero delta"), "right")
  expect times_of(first, "Jezero delta") == moved and first.is_disabled("Undo")
  expect times_of(second, "Olympus Mons") == "Day 1 11:10 to 13:40"
}

test "a press that changes nothing isn't a step to undo" {
  tab = open_plan(plan_of([observation(1, :radar, 0, 10)]))
  for keys in ["left", "shift+left"] { tab.press_in(bar("Target 1"), keys) }
  expect tab.is_disabled("Undo")
}

// The model below has one observation, and keeps every version of it for each of two tabs.
type Step = left | right | cancel | undo | redo | reload
type Version { start: Int = 0, is_canceled: Bool = false }
type Versions { earlier: List<Version> = [], later: List<Version> = [] }

fn Versions.take_step(edit self, step: Step, now: Version) -> Version {
  var next = now
  match step {
    :left => next.start = max(now.start - 10, 0)
    :right => next.start += 10
    :cancel => next.is_canceled = not now.is_canceled
    :undo => {
      next = @earlier.pop() else return now
      @later.push(now)
      return next
    }
    :redo => {
      next = @later.pop() else return now
      @earlier.push(now)
      return next
    }
    :reload => self = Versions {}
  }

  if next != now { self = Versions { earlier: @earlier + [now] } }
  next
}

fn take_step(tab: BrowserTab, step: Step) {
  match step {
    :left | :right => tab.press_in(bar("Target 1"), step.name)
    :cancel => {
      tab.click(css("tbody button"))
      tab.press("x")
    }
    :undo => tab.press_in(bar("Target 1"), "ctrl+z")
    :redo => tab.press_in(bar("Target 1"), "ctrl+shift+z")
    :reload => tab.reload()
  }
}

fn follows_the_model(steps: [(Bool, Step)]) {
  tabs = [open_plan(plan_of([observation(1, :radar, 0, 10)])), open_tab("/")]
  var now = Version {}, versions = [Versions {}, Versions {}]
  for (is_second, step) in steps {
    at = if is_second { 1 } else { 0 }
    take_step(tabs[at], step)
    next = versions[at].take_step(step, now)
    if next != now { versions[1 - at] = Versions {} }
    now = next

    for number, tab in tabs {
      time = "{(now.start / 60).zero_pad(2)}:{(now.start % 60).zero_pad(2)}"
      expect column(tab, "Starts") == ["Day 1 {time}"]
      expect verdict(tab) == if now.is_canceled { "No data yet" } else { "100 Mb left aboard" }
      expect tab.is_disabled("Undo") == versions[number].earlier.is_empty()
      expect tab.is_disabled("Redo") == versions[number].later.is_empty()
    }
  }
}

test "two tabs that change, undo, redo and reload agree with a model" {
  set_time_limit(120s)

  // Opening tabs is slow, so this has a few long sessions. The tabs take turns of five steps, which
  // lets each build up some history.
  var rng = random.new(each(1, 2))
  var steps = List<(Bool, Step)>()
  for at in 0..40 {
    steps.push((at / 5 % 2 == 1, Step.all[rng.below(Step.all.size)]))
  }

  follows_the_model(steps)
}

test "an undo is saved, and a new change ends the chance to redo" {
  steps = [Step.right, :cancel, :right, :undo, :undo, :redo, :left, :redo, :undo, :reload]
  follows_the_model(steps.map(it => (false, it)))
}
