import ./helpers { Sketch, observation, pass, plan_of, sketched_plan, with_low_sky }
import ./sky { Sky }

test "of two passes that overlap, only the faster is credited" {
  (slow, fast) = (pass(2, :madrid, 500, 560, rate: 30), pass(3, :goldstone, 540, 590, rate: 50))
  forecast = Forecast(plan_of([observation(1, :camera, 0, 20, rate: 100), slow, fast]))
  expect reception(forecast, slow)
    == Reception { received: 1200, possible: 1200, spans: [Span { start: 500, end: 540 }] }
  expect reception(forecast, fast)
    == Reception { received: 800, possible: 2500, spans: [Span { start: 540, end: 556 }] }
}

test "of two passes that are equally fast, the one that was added first is credited" {
  // The one that's added first has the higher id and the later start, and is moved afterward.
  (first, second) = (pass(3, :goldstone, 540, 590), pass(2, :madrid, 500, 560))
  var plan = plan_of([observation(1, :camera, 0, 50, rate: 100), pass(3, :madrid, 0, 10), second])
  expect plan.put(first)
  expect reception(Forecast(plan), first).spans == [Span { start: 540, end: 590 }]
  expect reception(Forecast(plan), second).spans == [Span { start: 500, end: 540 }]

  plan.remove(first.id)
  expect plan.put(first)
  expect reception(Forecast(plan), first).spans == [Span { start: 560, end: 590 }]
  expect reception(Forecast(plan), second).spans == [Span { start: 500, end: 560 }]
}

test "while Mars is low, a pass keeps the radio only if half its rate is still the fastest" {
  // Mars is low at Goldstone until minute 540. Half of 59 ties with 30, so the first added wins.
  (rate, is_added_first, takes_over, possible) = each(
    (58, true, 540, 30 * 58),
    (59, false, 540, 30 * 59),
    (59, true, 520, 20 * 30 + 30 * 59),
    (61, false, 520, 20 * 31 + 30 * 61),
  )
  (high, low) = (pass(2, :madrid, 500, 570, rate: 30), pass(3, :goldstone, 520, 570, rate: rate))
  passes: List<Activity> = if is_added_first { [low, high] } else { [high, low] }
  forecast =
    Forecast(with_low_sky(plan_of(passes + [observation(1, :camera, 0, 100, rate: 100)]), 30))
  expect reception(forecast, high).spans == [Span { start: 500, end: takes_over }]
  expect reception(forecast, low)
    == Reception { received: possible, possible, spans: [Span { start: takes_over, end: 570 }] }
}

test "a pass could receive what's sent in the plan's first minute, when nothing is aboard yet" {
  opening = pass(2, :canberra, 0, 30)
  forecast = Forecast(plan_of([observation(1, :camera, 0, 50), opening]))
  expect reception(forecast, opening)
    == Reception { received: 190, possible: 200, spans: [Span { start: 11, end: 30 }] }
}

test "a pass receives until the plan's last minute" {
  (last, closing) = (observation(1, :camera, 4299, 4309), pass(2, :canberra, 4290, 4320))
  var plan = plan_of([last, closing])
  plan.sky.blackout = 0
  expect reception(Forecast(plan), closing)
    == Reception { received: 100, possible: 300, spans: [Span { start: 4310, end: 4320 }] }
  expect Forecast(plan).arrival(last) == 4320
}

test "what the passes receive adds up to what's delivered" (sky: Sky, sketches: [Sketch; 12]) {
  forecast = Forecast(sketched_plan(sky, sketches))
  total = forecast.total(plan_minutes)
  expect forecast.plan.passes().sum(it => reception(forecast, it).received) == total.delivered
  expect total.in_flight == 0
}
