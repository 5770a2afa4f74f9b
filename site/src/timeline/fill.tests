import test_tabs { BrowserTab, css }
import ../helpers { in_lane, open_activities }
import ../rules/helpers as rules_helpers { observation }

with test_tabs

// Expects that the radar's labels can each be read whole, and returns their sum.
fn read_labels(tab: BrowserTab) -> Int {
  track = tab.bounding_box(in_lane("Radar", ".track"))
  var taken_until = track.x
  for label in tab.bounding_boxes(in_lane("Radar", ".loss")) {
    expect label.x >= taken_until
    taken_until = label.x + label.width
  }

  expect taken_until <= track.x + track.width
  tab.texts(in_lane("Radar", ".loss"))
    .sum(it => it.replace(" Mb lost", "").replace(",", "").to_int() else panic("it's an amount"))
}

test "two large losses can be read on a phone" {
  tab = open_activities([
    observation(1, :radar, 0, 60, rate: 500),
    observation(2, :radar, 490, 550, rate: 500),
  ])
  tab.resize(360, 740)
  expect read_labels(tab) == 55_000
}
