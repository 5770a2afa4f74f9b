import test_tabs { BrowserTab, css, open_tab }
import ../helpers { Pointer, bar, column, headline, in_lane, open_for, verdict }

with test_tabs

test "the orbit's sliders change the forecast, and are saved" {
  tab = open_tab("/")
  tab.click("Orbit")
  tab.type("One orbit", "480")
  expect tab.count(in_lane("Camera", ".blackout")) == 9
  tab.type("Time behind Mars", "0")
  expect verdict(tab) == "3,200 Mb lost"
  tab.type("Light time to Earth", "22")
  tab.reload()
  expect tab.is_visible("22 min to Earth") and tab.count(css(".blackout")) == 0
}

test "each slider runs over just the values that an orbit can have" {
  tab = open_tab("/")
  tab.click("Orbit")
  limits = [
    ("Light time to Earth", 3, 22),
    ("One orbit", 120, 480),
    ("Time behind Mars", 0, 60),
    ("Low sky", 0, 120),
  ]
  for (label, least, most) in limits {
    expect tab.attribute(label, "min") == "{least}" and tab.attribute(label, "max") == "{most}"
    for minutes in [least, most] {
      tab.type(label, "{minutes}")
      expect tab.value(label) == "{minutes}"
    }
  }

  expect tab.texts(css("aside label b")) == ["22 min", "8 h", "1 h", "2 h"]
}

test "a slide that's interrupted is abandoned" {
  tab = open_for(:finger)
  tab.click("Orbit")
  tab.finger_down("Light time to Earth", 60.0, 8.0)
  tab.finger_move("Light time to Earth", 300.0, 8.0)
  expect tab.is_visible("22 min to Earth")
  tab.cancel_touch()
  expect tab.is_visible("14 min to Earth") and tab.value("Light time to Earth") == "14"
}

test "a slide that's abandoned leaves the focus where it was, and stops even if it hadn't moved" {
  (pointer, key) = (each(Pointer.mouse, Pointer.finger), each("escape", "ctrl+z"))
  tab = open_for(pointer)
  tab.click("Orbit")
  tab.focus("One orbit")
  pointer.down_on(tab, "Low sky", 8.0, 8.0)
  focused = tab.name_of(css(":focus"))
  tab.press(key)
  pointer.move_on(tab, "Low sky", 100.0, 8.0)
  expect tab.is_focused(focused)
  pointer.up(tab)
  expect tab.value("Low sky") == "0" and tab.is_disabled("Undo")
}

test "Escape abandons a slide, and the next works as usual" {
  slider = "Light time to Earth"
  tab = open_tab("/")
  tab.click("Orbit")
  width = tab.bounding_box(slider).width
  for is_abandoned in [true, false] {
    tab.point_at(slider, width * 0.57, 8.0)
    tab.pointer_down()
    tab.point_at(slider, width, 8.0)
    expect tab.is_visible("22 min to Earth")
    if is_abandoned {
      tab.press("escape")
      tab.point_at(slider, width - 30.0, 8.0)
      expect tab.value(slider) == "14" and tab.is_focused(slider)
    }

    tab.pointer_up()
    minutes = if is_abandoned { "14" } else { "22" }
    expect tab.value(slider) == minutes and tab.is_visible("{minutes} min to Earth")
    expect tab.is_disabled("Undo") == is_abandoned
  }
}

// Returns what Details and then "Pass costs" say that Pass 1 costs.
fn first_pass_costs(tab: BrowserTab) -> List<Text> {
  for target in [bar("Pass 1"), "Pass costs"] { tab.click(target) }
  costs = [headline(tab), column(tab, "Cost of canceling")[0]]
  tab.click("Orbit")
  costs
}

test "Undo abandons a slide, and then undoes the one before" {
  tab = open_tab("/")
  tab.click("Orbit")
  width = tab.bounding_box("Low sky").width
  tab.point_at("Low sky", 8.0, 8.0)
  tab.pointer_down()
  tab.point_at("Low sky", width, 8.0)
  tab.pointer_up()

  tab.point_at("Low sky", width - 8.0, 8.0)
  tab.pointer_down()
  tab.point_at("Low sky", width / 2.0, 8.0)
  tab.press("ctrl+z")
  tab.point_at("Low sky", width, 8.0)
  tab.pointer_up()
  expect tab.value("Low sky") == "0"
  expect first_pass_costs(tab) == ["8,042 Mb lost", "8,042 Mb lost"]

  tab.click("Redo")
  expect tab.value("Low sky") == "120"
  expect first_pass_costs(tab) == ["9,002 Mb lost", "9,002 Mb lost"]
  tab.reload()
  tab.click("Orbit")
  expect tab.value("Low sky") == "120"
}
