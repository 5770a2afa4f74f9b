import test_tabs { css, open_tab }

with test_tabs

test "each activity is drawn in its own lane, at its own time" {
  tab = open_tab("/")
  expect tab.texts(css("[aria-label='Madrid lane'] .name")) == ["DSS-54", "DSS-55"]
  expect tab.name_of(css("#bar-3")) == "Gale crater, Day 1 23:00 to Day 2 01:30"

  track = tab.bounding_box(css("[aria-label='Goldstone lane'] .track"))
  bar = tab.bounding_box("DSS-14, Day 2 10:00 to 16:00")
  expect ((bar.x - track.x) / track.width * 72.0).to_fixed(1) == "34.0"
  expect (bar.width / track.width * 72.0).to_fixed(1) == "6.0"
}

test "a blackout shows on Earth one light time after it does at Mars" {
  tab = open_tab("/")
  (lane, expected) = each(("Camera", "160"), ("Madrid", "174"))
  track = tab.bounding_box(css("[aria-label='{lane} lane'] .track"))
  bands = tab.bounding_boxes(css("[aria-label='{lane} lane'] .blackout"))
  expect bands.size == 20
  expect ((bands[0].x - track.x) / track.width * 4320.0).to_fixed(0) == expected
}
