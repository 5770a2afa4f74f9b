import ./helpers { Sketch, observation, pass, plan_of, sketched_plan }
import ./plan { Plan }
import ./sky { Sky }

fn cost_in(plan: Plan, id: Int) -> Cost {
  (current, chosen) = (Forecast(plan), plan.activity(id) else panic("there's no such pass"))
  cost_of(chosen, current, alternative(current, chosen))
}

// Each pass empties the camera's 10,000 Mb partition of the 6,000 Mb that came before it.
fn two_rounds() -> Plan {
  plan_of([
    observation(1, :camera, 0, 60, rate: 100),
    pass(2, :madrid, 130, 200, rate: 200),
    observation(3, :camera, 300, 360, rate: 100),
    pass(4, :madrid, 370, 450, rate: 200),
  ])
}

test "without the first pass, one observation is late and the next overflows" {
  cost = cost_in(two_rounds(), 2)
  expect (cost.lost, cost.left_aboard) == (2000, 0)
  expect cost.setbacks.map(it => (it.observation.id, it.lost(), it.delay()))
    == [(3, 2000, 20), (1, 0, 240)]
  expect cost.longest_delay() == 240
}

test "without the last pass, data is left aboard" {
  cost = cost_in(two_rounds(), 4)
  expect (cost.lost, cost.left_aboard) == (0, 6000)
  expect cost.setbacks.map(it => (it.observation.id, it.left_aboard(), it.delay()))
    == [(3, 6000, 0)]
}

test "a pass has the same cost once it has been canceled" {
  var plan = two_rounds()
  plan.set_canceled(2, true)
  expect cost_in(plan, 2) == cost_in(two_rounds(), 2)
}

test "canceling a pass never saves data" (sky: Sky, sketches: [Sketch; 12]) {
  plan = sketched_plan(sky, sketches)
  for chosen in plan.passes() {
    cost = cost_in(plan, chosen.id)
    expect cost.left_aboard >= 0 and cost.setbacks.all(it => it.lost() >= 0)
    expect cost.lost == cost.setbacks.sum(it => it.lost())
    expect cost.setbacks.all(it => it.lost() > 0 or it.left_aboard() > 0 or it.delay() > 0)
  }
}
