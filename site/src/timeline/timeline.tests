import test_tabs { css, open_tab }
import ../helpers { bar, drawn_spans, in_lane, times_of }

with test_tabs

test "each activity is drawn in its own lane, at its own time" {
  tab = open_tab("/")
  expect tab.texts(in_lane("Madrid", ".name")) == ["Pass 1", "Pass 5"]
  expect times_of(tab, "Gale crater") == "Day 1 23:00 to Day 2 01:30"
  expect drawn_spans(tab, in_lane("Goldstone", ".bar")) == [(2040, 2400)]
}

test "each instrument's lane gives its priority and its share" {
  tab = open_tab("/")
  expect tab.texts(in_lane("Weather", ".heading small")) == ["Priority 1", "Holds 3,000 Mb"]
  expect tab.texts(in_lane("Radar", ".heading small")) == ["Priority 4", "Holds 5,000 Mb"]
}

test "a blackout shows on Earth one light time after it does at Mars" {
  tab = open_tab("/")
  expect drawn_spans(tab, in_lane("Camera", ".blackout"))[..2] == [(160, 210), (370, 420)]
  expect drawn_spans(tab, in_lane("Madrid", ".blackout"))[..2] == [(174, 224), (384, 434)]
  expect drawn_spans(tab, in_lane("Madrid", ".below-horizon"))[..2] == [(0, 60), (720, 1500)]
  expect drawn_spans(tab, in_lane("Madrid", ".receiving"))[..2] == [(300, 384), (434, 594)]
  expect tab.attribute(css(".beam:first-of-type"), "points") == "286,1 370,1 384,0 300,0"
}

test "an overflow is marked from when its partition is full" {
  // Gale crater leaves 4,000 Mb of room, which Valles Marineris fills in 100 of its 180 minutes.
  tab = open_tab("/")
  expect tab.texts(in_lane("Camera", ".loss")) == ["3,200 Mb lost"]
  expect drawn_spans(tab, in_lane("Camera", ".overflow")) == [(1900, 1980)]
  expect tab.count(in_lane("Weather", ".overflow")) == 0
}

test "an arrival is marked when the last of the data lands" {
  // By 08:13 the radio has had 157 minutes at 40 Mb, which is 6,280 Mb. The weather takes 1,476 of
  // those, so that's the first minute to leave enough for Jezero delta's 4,800.
  tab = open_tab("/")
  (left, right) = drawn_spans(tab, in_lane("Camera", ".arrival"))[0]
  expect (left + right) / 2 == 8 * 60 + 13 + 14
  expect tab.count(css(".arrival")) == 18
}

test "the radio sends the weather first, and fills the rest of the link from the camera" {
  // The weather has 858 Mb at minute 286, and gains 3 for each 40 that it sends.
  tab = open_tab("/")
  weather = tab.attribute(css(".sent.tone-weather"), "points") else ""
  camera = tab.attribute(css(".sent.tone-camera"), "points") else ""
  expect weather.starts_with("286,0 286,40 309,40 309,7 310,7 310,3 370,3 370,0 ")
  expect camera.starts_with("286,0 286,40 370,40 370,0 ")
}

test "a partition's chart is as tall as its share, and picks out the selected observation" {
  tab = open_tab("/")
  tab.click(bar("Valles Marineris"))
  expect tab.attribute(in_lane("Camera", ".chart"), "viewBox") == "0 0 4320 10000"
  layer = tab.attribute(css(".layer.selected"), "points") else ""
  expect layer.starts_with("1800,6000 1900,10000 ")
}

test "the link that the last pass can't fill is drawn as spare" {
  tab = open_tab("/")
  possible = tab.attribute(css(".possible"), "points") else ""
  sent = tab.attribute(css(".sent.tone-radar"), "points") else ""
  expect possible.ends_with(" 4150,80 4150,0 4200,0 4200,80 4216,80 4216,0")
  expect sent.ends_with(" 4121,80 4121,20 4122,20 4122,0")
  expect (tab.attribute(css(".beam:last-of-type"), "points") else "").ends_with(
    " 4122,1 4136,0 4004,0"
  )
}
