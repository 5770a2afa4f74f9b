import ../words
import ../workspace

pub view OrbitPanel() {
  sky = workspace.plan.sky

  <Slider
    label="Light time to Earth"
    minutes={sky.light_time}
    least={3}
    most={22}
    on.slide={workspace.preview(plan => plan.sky.light_time = value)}
  >
    "The orbiter sends this long before a station hears it."
  </Slider>
  <Slider
    label="One orbit"
    minutes={sky.period}
    least={120}
    most={480}
    on.slide={workspace.preview(plan => plan.sky.period = value)}
  >
    "The orbiter goes behind Mars at the end of each."
  </Slider>
  <Slider
    label="Time behind Mars"
    minutes={sky.blackout}
    least={0}
    most={60}
    on.slide={workspace.preview(plan => plan.sky.blackout = value)}
  >
    "The instruments go on recording, but nothing can be sent."
  </Slider>
  <Slider
    label="Low sky"
    minutes={sky.low_sky}
    least={0}
    most={120}
    on.slide={workspace.preview(plan => plan.sky.low_sky = value)}
  >
    "A pass gets half its rate for this long after Mars rises, and before it sets."
  </Slider>
}

// The forecast follows the slider, and the whole slide is one step for Undo.
view Slider(label: Str, minutes: Int, least: Int, most: Int, on.slide: Int, children: view()) {
  var is_held = false

  // A browser's slider can't be told to let go of the pointer, so a new one takes its place.
  var abandoned_slides = 0

  // A finger doesn't give the slider the focus, so the key is heard anywhere.
  task abandon_on_escape {
    run while @is_held

    await Window.wait_for_key("Escape")
    workspace.drop_preview()
    @abandoned_slides += 1
    @is_held = false
  }

  <label>
    <span class="row">{label}<b class="end">{words.duration(minutes)}</b></span>
    <input
      type="range"
      key={@abandoned_slides}
      autofocus={@abandoned_slides > 0}
      aria-label={label}
      min={least}
      max={most}
      value={minutes}
      on.input={on.slide(value)}
      on.change={workspace.keep_preview()}
      on.pointerdown={@is_held = event.button == 0}
      on.pointerup={@is_held = false}
      on.pointercancel={
        workspace.drop_preview()
        @is_held = false
      }
    />
    <small>children()</small>
  </label>
}
