import ../words
import ../workspace

pub view OrbitPanel() {
  sky = workspace.plan.sky

  <Slider
    label="Light time to Earth"
    minutes={sky.light_time}
    least={3}
    most={22}
    on.slide={workspace.preview(plan => plan.sky.light_time = value)}
  >
    "The orbiter sends this long before a station hears it."
  </Slider>
  <Slider
    label="One orbit"
    minutes={sky.period}
    least={120}
    most={480}
    on.slide={workspace.preview(plan => plan.sky.period = value)}
  >
    "The orbiter goes behind Mars at the end of each."
  </Slider>
  <Slider
    label="Time behind Mars"
    minutes={sky.blackout}
    least={0}
    most={60}
    on.slide={workspace.preview(plan => plan.sky.blackout = value)}
  >
    "The instruments go on recording, but nothing can be sent."
  </Slider>
}

// The forecast follows the slider, and the whole slide is one step for Undo.
view Slider(label: Str, minutes: Int, least: Int, most: Int, on.slide: Int, children: view()) {
  <label>
    <span class="row">{label}<b class="end">{words.duration(minutes)}</b></span>
    <input
      type="range"
      aria-label={label}
      min={least}
      max={most}
      value={minutes}
      on.input={on.slide(value)}
      on.change={workspace.keep_preview()}
      on.pointercancel={workspace.drop_preview()}
    />
    <small>children()</small>
  </label>
}
