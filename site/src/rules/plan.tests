import ./helpers { needed_by, observation, pass, plan_of, with_low_sky }

test "activities may overlap only in different lanes" {
  var plan = plan_of([observation(1, :camera, 100, 200)])
  expect not plan.put(observation(2, :camera, 199, 300))
  expect plan.put(observation(2, :camera, 200, 300))
  expect plan.put(observation(3, :radar, 100, 200))
  expect plan.put(pass(4, :madrid, 100, 200))
}

test "an activity isn't in its own way" {
  var plan = plan_of([observation(1, :camera, 100, 200)])
  expect plan.put(observation(1, :camera, 150, 250))
  expect plan.activities == [observation(1, :camera, 150, 250)]
}

test "a canceled activity keeps its place, and a removed one gives it up" {
  var plan = plan_of([pass(1, :madrid, 100, 200), pass(2, :madrid, 300, 400)])
  plan.set_canceled(1, true)
  expect plan.activities.map(it => it.is_canceled) == [true, false]
  expect not plan.put(pass(3, :madrid, 100, 200))
  plan.remove(1)
  expect plan.put(pass(3, :madrid, 100, 200))
  expect plan.activities.map(it => it.id) == [2, 3]
}

test "a plan reads back from JSON, unless it has been made to break a rule" {
  plan = plan_of([observation(1, :camera, 100, 200), observation(2, :camera, 300, 400)])
  text = json.encode(plan)
  expect json.try_decode<Plan>(text) == plan

  (good, bad) = each(
    (`"start":300`, `"start":199`),
    (`"start":300`, `"start":395`),
    (`"end":400`, `"end":4321`),
    (`"id":2`, `"id":1`),
    (`"rate":10`, `"rate":0`),
    (`"capacity":3000`, `"capacity":3001`),
    (`"radar"`, `"weather"`),
    (`"period":120`, `"period":0`),
  )
  expect text.contains(good)
  expect json.try_decode<Plan>(text.replace(good, bad)) is none
}

test "a deadline reads back from JSON, unless it's out of range or on a pass" {
  plan = plan_of([needed_by(observation(1, :camera, 100, 200), 300), pass(2, :madrid, 0, 60)])
  text = json.encode(plan)
  expect Plan.from_json(text) == plan

  for (written, is_valid) in [("0", true), ("4319", true), ("-1", false), ("4320", false)] {
    changed = text.replace(`"needed_by":300`, `"needed_by":` + written)
    expect changed != text and (Plan.from_json(changed) is not none) == is_valid
  }

  expect Plan.from_json(text.replace(`"id":2`, `"id":2,"needed_by":300`)) is none
}

test "a low sky reads back from JSON, unless it's out of range" {
  text = json.encode(with_low_sky(plan_of([]), 60))
  for (written, read) in [
    ("0", some(0)), ("120", 120), ("-1", none), ("121", none), ("1.5", none),
  ] {
    changed = text.replace(`"low_sky":60`, `"low_sky":` + written)
    expect changed != text and Plan.from_json(changed).map(it => Int(it.sky.low_sky)) == read
  }
}

test "a plan that was written before there were deadlines has none" {
  text = `{"sky":{"light_time":10,"period":120,"blackout":20},"recorder":{"partitions":[`
    + `{"instrument":"weather","capacity":3000},{"instrument":"camera","capacity":10000},`
    + `{"instrument":"spectrometer","capacity":6000},{"instrument":"radar","capacity":5000}]},`
    + `"activities":[{"id":1,"lane":{"instrument":"camera"},"name":"Target 1",`
    + `"span":{"start":100,"end":200},"rate":10,"is_canceled":false}]}`
  plan = plan_of([observation(1, :camera, 100, 200)])
  expect Plan.from_json(text) == plan and json.encode(plan) == text
  expect Plan.from_json(text)?.sky.low_sky == 0
}
