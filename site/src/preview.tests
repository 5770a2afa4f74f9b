import test_tabs { BrowserTab, css, open_tab }
import ./helpers {
  Pointer, bar, drawn_spans, middle_of, open_for, right_grip, saved_text, store_plan,
}
import ./scenarios { Scenario }

with test_tabs

// Between them, these show any change to the times, the shares or the orbit.
fn figures(tab: BrowserTab) -> List<Text> {
  texts = tab.texts(css(".heading, #summary, tbody"))

  // The sample's passes mostly keep out of a low sky, so only the shading shows a change to that.
  if tab.count(css(".low-sky")) == 0 { return texts }
  texts + drawn_spans(tab, css(".low-sky")).map(((start, end)) => "{start} to {end}")
}

// Each control that changes the plan as it's dragged, and the panel to have open for it.
fn draggable_controls() -> List<(Text, Text)> {
  [
    ("Details", bar("Valles Marineris")),
    ("Details", right_grip("Valles Marineris")),
    ("Recorder", "Camera's share"),
    ("Orbit", "Light time to Earth"),
    ("Orbit", "One orbit"),
    ("Orbit", "Time behind Mars"),
    ("Orbit", "Low sky"),
  ]
}

test "however a drag ends, what's left on show is what's saved" {
  set_time_limit(120s)
  is_interrupted = each(false, true)
  tab = open_for(:finger)
  for (panel, control) in draggable_controls() {
    tab.click(panel)
    before = figures(tab)
    middle = tab.bounding_box(control).width / 2.0
    tab.finger_down(control, middle, 8.0)
    tab.finger_move(control, middle + 60.0, 8.0)
    expect figures(tab) != before

    if is_interrupted { tab.cancel_touch() } else { tab.finger_up() }
    shown = figures(tab)
    tab.reload()
    expect figures(tab) == shown
    expect (shown == before) == is_interrupted
  }
}

test "Escape abandons any drag of the plan, wherever the pointer then goes" {
  set_time_limit(120s)
  (pointer, (x, y)) = (each(Pointer.mouse, Pointer.finger), each((60.0, 8.0), (-150.0, -90.0)))
  tab = open_for(pointer)
  before = figures(tab)
  for (panel, control) in draggable_controls() {
    tab.click(panel)
    middle = tab.bounding_box(control).width / 2.0
    pointer.down_on(tab, control, middle, 8.0)
    pointer.move_on(tab, control, middle + 60.0, 8.0)
    expect figures(tab) != before
    tab.press("escape")
    expect figures(tab) == before

    pointer.move_on(tab, control, middle + x, y)
    pointer.up(tab)
    expect figures(tab) == before and tab.is_disabled("Undo")

    // The control works again, even without another press.
    key = if control == "Low sky" { "right" } else { "left" }  // That slider starts at its least.
    tab.press_in(if panel == "Details" { bar("Valles Marineris") } else { control }, key)
    expect figures(tab) != before
    tab.click("Undo")
  }
}

test "a key that changes the plan during a slide does what it would with no slide" {
  set_time_limit(120s)
  pointer = each(Pointer.mouse, Pointer.finger)
  (slider, keys) = each(
    ("Light time to Earth", ["pageup", "ctrl+z", "ctrl+shift+z", "x", "home"]),
    ("One orbit", ["pagedown", "ctrl+z", "ctrl+shift+z", "delete", "up"]),
    ("Time behind Mars", ["end", "ctrl+z", "ctrl+shift+z", "backspace", "down"]),
    ("Low sky", ["ctrl+z", "left", "right", "ctrl+z", "ctrl+shift+z"]),
  )
  (sliding, plain) = (open_tab("/"), open_tab("/", browser: "plain"))
  for tab in [sliding, plain] {
    for target in [bar("Valles Marineris"), "Orbit"] { tab.click(target) }
    tab.focus(slider)
  }

  (x, y) = middle_of(sliding, slider)
  for key in keys {
    pointer.down(sliding, x, y)
    pointer.move(sliding, x + 40.0, y)
    expect sliding.value(slider) != plain.value(slider)
    for tab in [sliding, plain] { tab.press(key) }
    pointer.move(sliding, x - 40.0, y)
    pointer.up(sliding)
    expect saved_text(sliding) == saved_text(plain)
    expect sliding.value(slider) == plain.value(slider) and figures(sliding) == figures(plain)
  }
}

type Interruption = undo | other_tab | other_panel

test "whatever interrupts a drag in a panel, what's left on show is what's saved" {
  set_time_limit(120s)
  (title, control) = each(("Orbit", "Time behind Mars"), ("Recorder", "Camera's share"))
  interruption = Interruption.all[each(0..Interruption.all.size)]
  tab = open_tab("/")
  tab.click(title)

  // This makes a change to take back, and leaves the control's handle under the pointer.
  (x, y) = middle_of(tab, control)
  Pointer.mouse.down(tab, x, y)
  Pointer.mouse.move(tab, x - 30.0, y)
  tab.pointer_up()

  tab.pointer_down()
  Pointer.mouse.move(tab, x - 60.0, y)
  match interruption {
    :undo => tab.press("ctrl+z")
    :other_tab => store_plan(tab, Scenario.far.plan())
    :other_panel => tab.press_in(title, "home")
  }

  Pointer.mouse.move(tab, x - 30.0, y)
  tab.pointer_up()
  shown = figures(tab)
  tab.reload()
  expect figures(tab) == shown
}
