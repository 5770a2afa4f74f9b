import test_tabs { BrowserTab, css }
import ../helpers { drawn_spans, in_lane, open_activities }
import ../rules/helpers as rules_helpers { observation, pass }

with test_tabs

fn shows_name(tab: BrowserTab, lane: Str) -> Bool {
  (frame, heading) = (tab.bounding_box(css("#scroller")), tab.bounding_box(css(".ruler .heading")))
  name = tab.bounding_box(in_lane(lane, ".name span"))
  name.x >= heading.x + heading.width - 0.5 and name.x + name.width <= frame.x + frame.width + 0.5
}

test "a bar that runs off either edge keeps its name in view, until it has gone itself" {
  set_time_limit(120s)

  // The camera's name is inside its bar, and the others follow theirs.
  tab = open_activities([
    observation(1, :camera, 1000, 3000),
    observation(2, :radar, 1000, 2200),
    pass(3, :madrid, 1000, 2200),
  ])
  tab.resize(each(390, 1280), 800)
  for _ in 0..3 { tab.click("Zoom in") }
  for (minute, is_shown) in [(0, false), (900, true), (1500, true), (2100, true), (3100, false)] {
    track = tab.bounding_box(css(".ruler .track"))
    heading = tab.bounding_box(css(".ruler .heading"))
    left = track.x + track.width * F64(minute) / 4320.0
    tab.scroll_by(css("#scroller"), left - heading.x - heading.width, 0.0)
    for lane in ["Camera", "Radar", "Madrid"] { expect shows_name(tab, lane) == is_shown }
  }
}

test "a name that's in view starts where its bar does, or just after it" {
  tab = open_activities([observation(1, :camera, 1000, 3000), observation(2, :radar, 1000, 2200)])
  expect drawn_spans(tab, css(".name span")).map(it => it.0) == [1000, 2200]
}
