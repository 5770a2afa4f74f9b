import ../preview
import ../workspace
import ./slider { Slider }

pub view OrbitPanel() {
  sky = workspace.plan.sky

  <Slider
    label="Light time to Earth"
    minutes={sky.light_time}
    least={3}
    most={22}
    on.slide={preview.show(plan => plan.sky.light_time = value)}
  >
    "The orbiter sends this long before a station hears it."
  </Slider>
  <Slider
    label="One orbit"
    minutes={sky.period}
    least={120}
    most={480}
    on.slide={preview.show(plan => plan.sky.period = value)}
  >
    "The orbiter goes behind Mars at the end of each."
  </Slider>
  <Slider
    label="Time behind Mars"
    minutes={sky.blackout}
    least={0}
    most={60}
    on.slide={preview.show(plan => plan.sky.blackout = value)}
  >
    "The instruments go on recording, but nothing can be sent."
  </Slider>
  <Slider
    label="Low sky"
    minutes={sky.low_sky}
    least={0}
    most={120}
    on.slide={preview.show(plan => plan.sky.low_sky = value)}
  >
    "A pass gets half its rate for this long after Mars rises, and before it sets."
  </Slider>
}
