import test_tabs { css, open_tab, wait }
import ../helpers { drawn_spans, open_plan }
import ../rules/helpers as rules_helpers { observation, pass, plan_of }
import ../scenarios { Scenario }

with test_tabs

test "data is in flight before any has been delivered" {
  // The orbiter has been sending 40 Mb a minute for exactly one light time.
  tab = open_tab("/")
  tab.type("Playhead", "300")
  expect tab.texts(css("#replay dd")) == ["0 Mb", "560 Mb", "7,540 Mb", "0 Mb"]
  expect tab.texts(css(".gauge span")) == ["340 Mb", "4,800 Mb", "2,400 Mb", "0 Mb"]
}

test "halfway through an overflow, half of it has been lost" {
  tab = open_tab("/")
  tab.type("Playhead", "1940")
  expect tab.texts(css("#replay dd")) == ["18,000 Mb", "0 Mb", "21,043 Mb", "2,227 Mb"]
  expect tab.texts(css(".gauge span")) == ["1,860 Mb", "Full", "4,183 Mb", "Full"]
}

test "the caption says why the radio is silent" {
  captions = [
    (285, "No station would hear a signal sent now"),
    (286, "Sending weather data to Madrid"),
    (369, "Sending camera data to Madrid"),
    (370, "Mars is blocking the signal"),
    (4140, "There's nothing to send to Canberra"),
    (4320, "The plan has ended"),
  ]
  tab = open_tab("/")
  for (minute, expected) in captions {
    tab.type("Playhead", "{minute}")
    expect tab.texts(css("figcaption")) == [expected]
  }
}

test "the caption names the station that has the radio, and only a dish that can hear is lit" {
  // Mars rises over Goldstone at minute 510, and is below Canberra's horizon throughout.
  var plan = plan_of([
    observation(1, :camera, 0, 100, rate: 100),
    pass(2, :madrid, 490, 560),
    pass(3, :goldstone, 490, 560, rate: 20),
    pass(4, :canberra, 490, 560, rate: 30),
    pass(5, :madrid, 600, 660),
  ])
  plan.set_canceled(5, true)
  tab = open_plan(plan)
  moments = [
    (499, "Sending camera data to Madrid", "M"),
    (500, "Sending camera data to Goldstone", "M"),
    (510, "Sending camera data to Goldstone", "MG"),
    (610, "No station would hear a signal sent now", ""),
  ]
  for (minute, words, dishes) in moments {
    tab.type("Playhead", "{minute}")
    expect tab.texts(css("figcaption")) == [words]
    expect tab.texts(css(".dish.listening")).join("") == dishes
  }
}

test "playing keeps its speed, stops at the end, and then starts over" {
  tab = open_tab("/")
  tab.set_frame_rate(4)
  tab.type("Playhead", "4200")
  tab.click("Play")
  wait(1900ms)
  expect tab.is_visible("Pause")
  wait(600ms)
  expect tab.texts(css("#clock")) == ["Day 3 24:00"] and tab.is_visible("Play")

  tab.type("Speed", "10 min/s")
  tab.click("Play")
  wait(1300ms)
  tab.press("p")
  wait(5s)
  expect tab.texts(css("#clock")) == ["Day 1 00:13"]
}

test "a press on the ruler moves the playhead there" {
  tab = open_tab("/")
  tab.point_at("Playhead", tab.bounding_box("Playhead").width / 4.0, 10.0)
  tab.pointer_down()
  tab.pointer_up()

  // A pixel is about five minutes.
  expect (drawn_spans(tab, css(".playhead"))[0].0 - 1080).abs() <= 5
}

test "the scene shows the waves that are still on their way when the orbiter goes behind Mars" {
  tab = open_tab("/")
  tab.type("Playhead", "380")
  expect tab.count(css(".wave")) == 4 and tab.count(css(".wave.tone-camera")) == 4
  expect tab.texts(css(".dish.listening")) == ["M"]
}

test "the gauges and the ledger's bar are to scale" {
  tab = open_tab("/")
  tab.type("Playhead", "1940")
  selectors = [
    ".tone-weather .tank div",
    ".tone-weather .tank",
    "#replay span.place-lost",
    "#replay span.place-delivered",
  ]
  widths = selectors.map(it => tab.bounding_box(css(it)).width)

  // These are 1,860 Mb against 3,000, and 2,227 against 18,000.
  expect (widths[0] / widths[1]).to_fixed(2) == "0.62"
  expect (widths[2] / widths[3]).to_fixed(2) == "0.12"
}

test "in a window of any width, each figure is on one line and clear of its label" {
  set_time_limit(120s)

  // This holds 24,000 Mb in the partition with the longest name, and loses over two million.
  var largest = plan_of([observation(1, :spectrometer, 0, 4320, rate: 500)])
  for (rank, amount) in [(0, -24_000), (1, -24_000), (2, 24_000)] {
    largest.recorder.move_boundary(rank, amount)
  }

  tab = open_plan(each(Scenario.busy.plan(), largest))
  for minute in ["47", "1940", "4320"] {
    tab.type("Playhead", minute)
    for width in [320, 360, 390, 1280] {
      tab.resize(width, 800)
      figures = tab.bounding_boxes(css("#replay :is(.gauge span, dd)"))
      for at, label in tab.bounding_boxes(css("#replay :is(.label, dt)")) {
        is_beside = figures[at].x >= label.x + label.width + 4.0
        is_below = figures[at].y >= label.y + label.height - 0.5
        expect (is_beside or is_below) and figures[at].height < 24.0 and label.height < 24.0
      }
    }
  }
}
