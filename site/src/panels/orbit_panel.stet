import ../changes
import ../preview
import ../words
import ../workspace

pub view OrbitPanel() {
  sky = workspace.plan.sky

  <Slider
    label="Light time to Earth"
    minutes={sky.light_time}
    least={3}
    most={22}
    on.slide={preview.show(plan => plan.sky.light_time = value)}
  >
    "The orbiter sends this long before a station hears it."
  </Slider>
  <Slider
    label="One orbit"
    minutes={sky.period}
    least={120}
    most={480}
    on.slide={preview.show(plan => plan.sky.period = value)}
  >
    "The orbiter goes behind Mars at the end of each."
  </Slider>
  <Slider
    label="Time behind Mars"
    minutes={sky.blackout}
    least={0}
    most={60}
    on.slide={preview.show(plan => plan.sky.blackout = value)}
  >
    "The instruments go on recording, but nothing can be sent."
  </Slider>
  <Slider
    label="Low sky"
    minutes={sky.low_sky}
    least={0}
    most={120}
    on.slide={preview.show(plan => plan.sky.low_sky = value)}
  >
    "A pass gets half its rate for this long after Mars rises, and before it sets."
  </Slider>
}

// The forecast follows the slider, and the whole slide is one step for Undo.
view Slider(label: Str, minutes: Int, least: Int, most: Int, on.slide: Int, children: view()) {
  // While the slider is held, this is its saved value.
  var held_from: Int? = none
  var has_focus = false

  // A browser's slider can't be told to let go of the pointer, so a new one takes its place.
  var abandoned_slides = 0

  // A slide mustn't go on over a plan that has changed under it.
  task abandon_when_overtaken {
    run while @held_from is not none

    await preview.wait_for_end()
    @abandoned_slides += 1
    @held_from = none
  }

  // A finger doesn't give the slider the focus, so the key is heard anywhere.
  task abandon_on_escape {
    run while @held_from is not none

    await Window.wait_for_key("Escape")
    preview.end()
  }

  <label>
    <span class="row">{label}<b class="end">{words.duration(minutes)}</b></span>
    <input
      type="range"
      key={@abandoned_slides}
      autofocus={@abandoned_slides > 0 and @has_focus}
      aria-label={label}
      min={least}
      max={most}
      value={minutes}
      on.input={on.slide(value)}
      on.change={changes.keep_preview()}
      on.focus={@has_focus = true}
      on.blur={@has_focus = false}
      on.pointerdown={@held_from = if event.button == 0 { minutes } else { none }}
      on.pointerup={@held_from = none}
      on.pointercancel={
        preview.end()
        @held_from = none
      }
      // The browser would step from wherever the slide has got to.
      on.keydown={
        saved = @held_from else return
        step = key_step(event.key, most - least) else return
        event.prevent_default()
        on.slide((saved + step).clamp(least, most))
        changes.keep_preview()
      }
    />
    <small>children()</small>
  </label>
}

// How far a key moves a browser's slider that has this range.
fn key_step(pressed: Str, range: Int) -> Int? {
  tenth = (range + 5) / 10
  match pressed {
    "ArrowRight" | "ArrowUp" => 1
    "ArrowLeft" | "ArrowDown" => -1
    "PageUp" => tenth
    "PageDown" => -tenth
    "End" => range
    "Home" => -range
    else => none
  }
}
