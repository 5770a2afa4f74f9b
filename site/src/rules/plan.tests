import ./helpers { observation, pass, plan_of }

test "activities may overlap only in different lanes" {
  var plan = plan_of([observation(1, :camera, 100, 200)])
  expect not plan.put(observation(2, :camera, 199, 300))
  expect plan.put(observation(2, :camera, 200, 300))
  expect plan.put(observation(3, :radar, 100, 200))
  expect plan.put(pass(4, :madrid, 100, 200))
}

test "an activity isn't in its own way" {
  var plan = plan_of([observation(1, :camera, 100, 200)])
  expect plan.put(observation(1, :camera, 150, 250))
  expect plan.activities == [observation(1, :camera, 150, 250)]
}

test "a canceled activity keeps its place, and a removed one gives it up" {
  var plan = plan_of([pass(1, :madrid, 100, 200), pass(2, :madrid, 300, 400)])
  plan.set_canceled(1, true)
  expect plan.activities.map(it => it.is_canceled) == [true, false]
  expect not plan.put(pass(3, :madrid, 100, 200))
  plan.remove(1)
  expect plan.put(pass(3, :madrid, 100, 200))
  expect plan.activities.map(it => it.id) == [2, 3]
}

test "a plan reads back from JSON, unless it has been made to break a rule" {
  plan = plan_of([observation(1, :camera, 100, 200), observation(2, :camera, 300, 400)])
  text = json.encode(plan)
  expect json.try_decode<Plan>(text) == plan

  (good, bad) = each(
    (`"start":300`, `"start":199`),
    (`"start":300`, `"start":395`),
    (`"end":400`, `"end":4321`),
    (`"id":2`, `"id":1`),
    (`"rate":10`, `"rate":0`),
    (`"capacity":3000`, `"capacity":3001`),
    (`"radar"`, `"weather"`),
    (`"period":120`, `"period":0`),
  )
  expect text.contains(good)
  expect json.try_decode<Plan>(text.replace(good, bad)) is none
}
