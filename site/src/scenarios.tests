import ./rules/forecast { Forecast }
import ./rules/timing { plan_minutes }

test "the first plan has two overflows, which one more pass would cure" {
  var plan = Scenario.busy.plan()
  forecast = Forecast(plan)
  harmed = plan.observations().filter(it => forecast.ledger(it, plan_minutes).lost > 0)
  expect harmed.map(it => it.name) == ["Valles Marineris", "Utopia ice"]

  // It has to start early, since the radar is drained last and is full before 04:00.
  expect plan.put(entry(:station(:madrid), "Extra", at(2, 1), 420, 80))
  total = Forecast(plan).total(plan_minutes)
  expect total.delivered == total.recorded()
}

test "every scenario makes a plan" {
  expect Scenario.all.map(it => it.plan().activities.size) == [24, 24, 0]
}
