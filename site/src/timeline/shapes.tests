import ../rules/forecast { Forecast }
import ../rules/helpers { observation, pass, plan_of }

test "a newer layer sinks while the older one is sent, and then thins" {
  (older, newer) = (observation(1, :camera, 0, 10), observation(2, :camera, 20, 40))
  forecast = Forecast(plan_of([older, newer, pass(3, :madrid, 70, 200)]))
  history = forecast.history(:camera)
  expect layer(history, older.span) == "0,0 10,100 60,100 70,0 70,0 0,0"
  expect layer(history, newer.span) == "20,100 40,300 60,300 90,0 90,0 70,0 60,100 20,100"
}

test "a layer that's never sent runs to the end of the plan" {
  stranded = observation(1, :camera, 5, 15)
  forecast = Forecast(plan_of([stranded]))
  expect layer(forecast.history(:camera), stranded.span) == "5,0 15,100 4320,100 4320,0 5,0"
}

test "steps come back down at the end of the plan" {
  expect steps(minute => if minute >= 4000 { 7 } else { 0 }) == "4000,0 4000,7 4320,7 4320,0"
}

test "overflows that are close together share a label" {
  plan = plan_of([
    observation(1, :weather, 0, 40, rate: 100),
    observation(2, :weather, 50, 60),
    observation(3, :weather, 500, 520),
  ])
  labels = loss_labels(overflow.overflows(Forecast(plan)), 100)
  expect labels == [LossLabel { minute: 60, lost: 1100 }, LossLabel { minute: 520, lost: 200 }]
}

test "a label that's held inside the end of the plan takes in the one that it would cover" {
  plan =
    plan_of([observation(1, :weather, 4100, 4140, rate: 100), observation(2, :weather, 4300, 4320)])
  overflows = overflow.overflows(Forecast(plan))
  expect loss_labels(overflows, 90).map(it => it.lost) == [1000, 200]
  expect loss_labels(overflows, 91) == [LossLabel { minute: 4320, lost: 1200 }]
}
