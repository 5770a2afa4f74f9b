import json
import test_tabs { BrowserTab, css, open_tab }
import ./helpers {
  bar, column, drawn_spans, enter, headline, in_lane, open_activities, open_file, set_low_sky,
  verdict,
}
import ./rules/activity { Activity }
import ./rules/helpers as rules_helpers { observation, pass }
import ./scenarios { Scenario }

with test_tabs

const legend_entry = "Mars is low: half rate"

// The camera records 4,000 Mb at the start of the plan.
fn open_camera_and(passes: [Activity]) -> BrowserTab {
  open_activities([observation(1, :camera, 0, 100, rate: 40)] + passes)
}

fn arrival(tab: BrowserTab, name: Str) -> Text {
  tab.press_in(bar(name), "enter")
  headline(tab)
}

fn reception(tab: BrowserTab, name: Str) -> Text {
  tab.press_in(bar(name), "enter")
  tab.texts(css("#reception"))[0]
}

test "a low sky leaves data aboard, is one step to undo, and a longer pass makes up for it" {
  tab = open_camera_and([pass(2, :madrid, 60, 180, rate: 40)])
  expect arrival(tab, "Target 1") == "Day 1 02:40"
  set_low_sky(tab, 60)
  expect verdict(tab) == "640 Mb left aboard"
  expect reception(tab, "Pass 2") == "It receives 3,360 of a possible 3,360 Mb."
  expect tab.attribute(css(".possible"), "points") == "46,0 46,20 106,20 106,40 160,40 160,0"

  tab.click("Undo")
  expect verdict(tab) == "It all gets home" and tab.is_disabled("Undo")
  tab.click("Redo")
  enter(tab, "Minutes", "240")
  expect reception(tab, "Pass 2") == "It receives 4,000 of a possible 6,400 Mb."
  expect arrival(tab, "Target 1") == "Day 1 04:00"
}

test "half a rate is rounded up, and the field keeps the rate that was typed" {
  tab = open_camera_and([pass(2, :madrid, 60, 120)])
  set_low_sky(tab, 60)
  tab.press_in(bar("Pass 2"), "enter")
  for (rate, half, total) in [("41", 21, "1,260"), ("1", 1, "60"), ("40", 20, "1,200")] {
    enter(tab, "Mb/min", rate)
    expect reception(tab, "Pass 2") == "It receives {total} of a possible {total} Mb."
    expect tab.value("Mb/min") == rate and tab.is_visible("Up to {half} Mb/min")
  }

  // The low minutes are those on Earth, so the light time doesn't move them.
  tab.click("Orbit")
  tab.type("Light time to Earth", "22")
  expect reception(tab, "Pass 2") == "It receives 1,200 of a possible 1,200 Mb."
}

test "a pass is halved before Mars sets" {
  (only, whole, halved) = each(
    (pass(2, :madrid, 650, 730, rate: 40), "2,800", "1,600"),
    (pass(2, :canberra, 30, 120, rate: 40), "3,600", "2,400"),
  )
  tab = open_camera_and([only])
  expect reception(tab, "Pass 2") == "It receives {whole} of a possible {whole} Mb."
  set_low_sky(tab, 60)
  expect reception(tab, "Pass 2") == "It receives {halved} of a possible {halved} Mb."
}

test "each station's low minutes are shaded, and the legend explains them while there are any" {
  tab = open_camera_and([pass(2, :canberra, 30, 120, rate: 40)])
  set_low_sky(tab, 60)
  expect drawn_spans(tab, in_lane("Canberra", ".low-sky"))
    == [(60, 120), (900, 960), (1500, 1560), (2340, 2400), (2940, 3000), (3780, 3840)]
  expect drawn_spans(tab, in_lane("Madrid", ".low-sky"))[..2] == [(60, 120), (660, 720)]
  expect drawn_spans(tab, in_lane("Goldstone", ".low-sky"))[..2] == [(510, 570), (1110, 1170)]

  // The shading shows above and below a pass too.
  band = tab.bounding_boxes(in_lane("Canberra", ".low-sky"))[0]
  box = tab.bounding_box(bar("Pass 2"))
  expect band.y < box.y - 4.0 and band.y + band.height > box.y + box.height + 4.0

  for (minutes, bands) in [(1, 18), (0, 0)] {
    set_low_sky(tab, minutes)
    expect tab.count(css(".low-sky")) == bands and tab.is_visible(legend_entry) == (minutes > 0)
  }
}

test "the caption names the station that's fastest after halving" {
  // Mars is low at Goldstone until minute 570, which is 556 at the orbiter.
  tab = open_camera_and([
    pass(2, :madrid, 540, 590, rate: 30),
    pass(3, :goldstone, 540, 590, rate: 40),
  ])
  set_low_sky(tab, 60)
  for (minute, station) in [(555, "Madrid"), (556, "Goldstone")] {
    tab.type("Playhead", "{minute}")
    expect tab.texts(css("figcaption")) == ["Sending camera data to {station}"]
  }
}

fn expect_lowest_sample(tab: BrowserTab) {
  tab.click("Orbit")
  expect tab.value("Low sky") == "120" and verdict(tab) == "3,827 Mb lost"
  expect arrival(tab, "Utopia ice") == "Day 2 23:44" and tab.value("Name") == "Utopia ice"
  tab.click("Pass costs")
  expect column(tab, "Receives")[2..5] == ["19,840 Mb", "8,080 Mb", "7,313 Mb"]
  expect column(tab, "Cost of canceling")[0] == "9,002 Mb lost"
}

test "the sample's figures under the lowest sky survive a reload and a download" {
  set_time_limit(120s)
  tab = open_tab("/")
  set_low_sky(tab, 120)
  expect_lowest_sample(tab)
  tab.reload()
  expect_lowest_sample(tab)

  tab.click("Download this plan")
  file = tab.downloads()[0].text()
  other = open_tab("/", browser: "another")
  for minutes in ["121", "-1"] {
    open_file(other, file.replace(`"low_sky":120`, `"low_sky":` + minutes))
    expect other.is_visible("That file isn't a valid plan.") and other.is_disabled("Undo")
    other.reload()
  }

  open_file(other, file)
  expect_lowest_sample(other)
}

test "a file from before there was a low sky opens with none, and so does each starting plan" {
  tab = open_tab("/")
  set_low_sky(tab, 120)
  expect tab.is_visible(legend_entry)
  file = json.encode(Scenario.far.plan())
  expect file.starts_with(`{"sky":{"light_time":22,"period":210,"blackout":50},`)
  open_file(tab, file)
  tab.click("Replace")
  expect tab.value("Low sky") == "0" and tab.is_visible("22 min to Earth")
  expect not tab.is_visible(legend_entry)
  expect Scenario.all.all(it => it.plan().sky.low_sky == 0)
}
