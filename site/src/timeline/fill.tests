import test_tabs { BrowserTab, css, open_tab }
import ../helpers { in_lane, open_activities, open_plan, store_plan }
import ../rules/activity { Rate }
import ../rules/helpers as rules_helpers { observation, plan_of }
import ../rules/plan { Plan }

with test_tabs

// Expects that the radar's labels can each be read whole, and returns their sum.
fn read_labels(tab: BrowserTab) -> Int {
  track = tab.bounding_box(in_lane("Radar", ".track"))
  var taken_until = track.x
  for label in tab.bounding_boxes(in_lane("Radar", ".loss")) {
    expect label.x >= taken_until
    taken_until = label.x + label.width
  }

  expect taken_until <= track.x + track.width
  tab.texts(in_lane("Radar", ".loss"))
    .sum(it => it.replace(" Mb lost", "").replace(",", "").to_int() else panic("it's an amount"))
}

test "two large losses can be read on a phone" {
  tab = open_activities([
    observation(1, :radar, 0, 60, rate: 500),
    observation(2, :radar, 490, 550, rate: 500),
  ])
  tab.resize(360, 740)
  expect read_labels(tab) == 55_000
}

// An overflow ends at the end of the plan, and every `spacing` minutes before that.
fn regular_losses(spacing: Int, minutes: Int, rate: Rate) -> Plan {
  var plan = plan_of([])
  plan.recorder.move_boundary(2, 24_000)
  for before_end in 0..=4320 - minutes by spacing {
    end = 4320 - before_end
    expect plan.put(observation(end, :radar, end - minutes, end, rate: rate))
  }

  plan
}

test "in any window and at any zoom, a lane's labels can all be read, and add up to its loss" {
  set_time_limit(120s)

  // The timeline is narrowest at 460, where its headings have just grown.
  width = each(320, 460, 1280)
  tab = open_tab("/")
  tab.resize(width, 800)
  for scale in [1, 2, 4, 8] {
    for (spacing, minutes, rate) in [(490, 10, 1), (670, 10, 9), (700, 80, 500), (900, 100, 500)] {
      plan = regular_losses(spacing / scale, minutes, rate)
      store_plan(tab, plan)
      expect read_labels(tab) == plan.activities.size * minutes * rate
    }

    // This is the most that a lane can lose.
    store_plan(tab, regular_losses(4320, 4320, 500))
    expect read_labels(tab) == 2_160_000
    if scale < 8 { tab.click("Zoom in") }
  }
}

test "losses that share a label get one each when there's room" {
  tab = open_plan(regular_losses(400, 10, 1))
  expect tab.count(css(".loss")) < 11
  for _ in 0..2 { tab.click("Zoom in") }
  expect tab.texts(css(".loss")) == List.filled(11, "10 Mb lost")
}
