import ./helpers { Sketch, observation, pass, plan_of, sketched_plan }
import ./sky { Sky }

test "an overflow pauses while a pass keeps up with it" {
  // The 3,000 Mb partition is full at minute 30, and the orbiter sends from 60 to 80.
  forecast = Forecast(plan_of([
    observation(1, :weather, 0, 90, rate: 100),
    pass(2, :madrid, 70, 90, rate: 100),
  ]))
  expect overflows(forecast).map(it => (it.span.start, it.span.end, it.lost))
    == [(30, 60, 3000), (80, 90, 1000)]
}

test "overflows are listed by when they start, and not by when they were added" {
  // The 5,000 Mb partition is full at minute 50, and the 3,000 Mb one at minute 30.
  forecast = Forecast(plan_of([
    observation(1, :radar, 0, 60, rate: 100),
    observation(2, :weather, 0, 40, rate: 100),
    observation(3, :weather, 40, 55),
  ]))
  expect overflows(forecast).map(it => (it.observation.id, it.span.start, it.span.end, it.lost))
    == [(2, 30, 40, 1000), (3, 40, 55, 150), (1, 50, 60, 1000)]
}

test "the overflows add up to what's lost" (sky: Sky, sketches: [Sketch; 12]) {
  forecast = Forecast(sketched_plan(sky, sketches))
  expect overflows(forecast).sum(it => it.lost) == forecast.total(plan_minutes).lost
}
