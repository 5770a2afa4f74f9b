import test_tabs { BrowserTab, css, open_tab }
import ../helpers { Pointer, bar, headline, in_lane, middle_of, open_plan, verdict }
import ../rules/helpers as rules_helpers { plan_of }
import ../words

with test_tabs

fn shown_shares(tab: BrowserTab) -> List<Text> { tab.texts(css(".usage span")) }

test "the recorder's panel says how full each partition gets" {
  // The dust storm watch has recorded for 706 minutes when pass 3 begins to drain it.
  tab = open_tab("/")
  tab.click("Recorder")
  expect tab.texts(css(".usage small")) == [
    "Peaks at 2,118 Mb",
    "Fills up, and loses 3,200 Mb",
    "Peaks at 4,183 Mb",
    "Fills up, and loses 627 Mb",
  ]
  tab.click(bar("Jezero delta"))
  expect tab.value("Name") == "Jezero delta"
}

test "giving the camera more room saves that much of its data" {
  tab = open_tab("/")
  tab.click("Recorder")
  camera = css(".share.tone-camera")
  width = tab.bounding_box(camera).width
  tab.point_at("Camera's share", 8.0, 10.0)
  tab.pointer_down()
  for share in [10_500.0, 11_500.0] { tab.point_at(camera, width * share / 10_000.0 + 8.0, 10.0) }
  tab.pointer_up()
  expect shown_shares(tab) == ["3,000 Mb", "11,500 Mb", "4,500 Mb", "5,000 Mb"]
  expect tab.texts(in_lane("Camera", ".loss")) == ["1,700 Mb lost"]

  tab.click("Undo")
  expect tab.is_disabled("Undo")
  for _ in 0..13 { tab.press_in("Weather's share", "left") }
  expect shown_shares(tab) == ["0 Mb", "13,000 Mb", "6,000 Mb", "5,000 Mb"]
  tab.click(bar("Cloud survey"))
  expect headline(tab) == "Never"
}

test "putting the radar first moves its overflow to the spectrometer" {
  tab = open_tab("/")
  tab.click("Recorder")
  tab.press_in(css(".priorities li:last-child button"), "space")
  for key in ["up", "up", "up", "space"] { tab.press(key) }
  expect tab.texts(css(".instrument strong")) == ["Radar", "Weather", "Camera", "Spectrometer"]
  expect tab.count(in_lane("Radar", ".overflow")) == 0
  expect tab.texts(in_lane("Spectrometer", ".loss")) == ["660 Mb lost"]
}

test "room can be dragged back after the last two partitions have been emptied" {
  var plan = plan_of([])
  for rank in [2, 1] { plan.recorder.move_boundary(rank, 24_000) }
  tab = open_plan(plan)
  tab.click("Recorder")
  expect shown_shares(tab) == ["3,000 Mb", "21,000 Mb", "0 Mb", "0 Mb"]
  (shares, divider) = (tab.bounding_box(css("#shares")), tab.bounding_box("Camera's share"))
  tab.point_at(css("#shares"), divider.x - shares.x + 6.0, 10.0)
  tab.pointer_down()
  tab.point_at(css("#shares"), 0.0, 10.0)
  tab.pointer_up()
  expect shown_shares(tab) == ["3,000 Mb", "0 Mb", "21,000 Mb", "0 Mb"]
}

test "each divider can be dragged both ways, however small the shares beside it are" {
  set_time_limit(120s)
  shares = each([24_000, 0, 0, 0], [0, 0, 0, 24_000], [12_000, 0, 0, 12_000], [23_500, 250, 0, 250])
  var plan = plan_of([])
  for rank in [2, 1, 0] { plan.recorder.move_boundary(rank, 24_000) }
  for rank in 0..3 { plan.recorder.move_boundary(rank, -shares[rank + 1..].sum()) }
  tab = open_plan(plan)
  tab.click("Recorder")
  bar = tab.bounding_box(css("#shares"))
  for rank, divider in tab.bounding_boxes(css(".boundary")) {
    both = shares[rank] + shares[rank + 1]
    for (x, share) in [(0.0, 0), (bar.width, both)] {
      tab.point_at(css("#shares"), divider.x + divider.width / 2.0 - bar.x, 10.0)
      tab.pointer_down()
      tab.point_at(css("#shares"), x, 10.0)
      tab.pointer_up()

      var wanted = copy shares
      (wanted[rank], wanted[rank + 1]) = (share, both - share)
      expect shown_shares(tab) == wanted.map(words.megabits)
      if wanted != shares { tab.click("Undo") }
    }
  }
}

test "an arrow key moves a divider by 250 Mb" {
  tab = open_tab("/")
  tab.click("Recorder")
  tab.press_in("Weather's share", "right")
  expect shown_shares(tab)[..2] == ["3,250 Mb", "9,750 Mb"]
}

test "in a window of any width, a key moves a divider as little as a pointer can" {
  tab = open_tab("/")
  tab.resize(each(320, 690, 800, 1280), 800)
  tab.click("Recorder")
  for (key, pixels) in [("left", -1.0), ("right", 1.0)] {
    tab.point_at("Camera's share", 8.0, 10.0)
    tab.pointer_down()
    tab.point_at("Camera's share", 8.0 + pixels, 10.0)
    tab.pointer_up()
    dragged = shown_shares(tab)
    tab.click("Undo")

    tab.press_in("Camera's share", key)
    expect shown_shares(tab) == dragged
    tab.click("Undo")
  }
}

test "a divider's drag goes on after Undo, over the plan that Undo brings back" {
  tab = open_tab("/")
  for target in [bar("Pass 1"), "Cancel this pass", "Recorder"] { tab.click(target) }
  (x, y) = middle_of(tab, "Camera's share")

  // A step is under three pixels. Stopping just short of 2,000 Mb more leaves room for another.
  further = x + (tab.bounding_box(css(".share.tone-camera")).width * 2000.0 / 10_000.0).floor()
  Pointer.mouse.down(tab, x, y)
  Pointer.mouse.move(tab, further, y)
  expect shown_shares(tab)[1] == "12,000 Mb"
  tab.press("ctrl+z")
  expect shown_shares(tab)[1] == "10,000 Mb" and verdict(tab) == "3,827 Mb lost"

  Pointer.mouse.move(tab, further + 1.0, y)
  tab.pointer_up()
  for _ in 0..2 {
    expect shown_shares(tab) == ["3,000 Mb", "12,000 Mb", "4,000 Mb", "5,000 Mb"]
    expect verdict(tab) == "2,109 Mb lost"
    tab.reload()
    tab.click("Recorder")
  }
}
