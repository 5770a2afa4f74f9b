import ./helpers { observation, pass, plan_of }

fn pull_middle(grip: Grip, minutes: Int) -> (Int, Int)? {
  middle = observation(2, :camera, 300, 360)
  plan = plan_of([
    observation(1, :camera, 100, 200),
    middle,
    observation(3, :camera, 500, 700),
    observation(4, :radar, 0, 900),
  ])
  span = (try pulled(plan, middle, grip, minutes)).span
  (span.start, span.end)
}

test "a dragged activity takes the nearest free place in its lane" {
  expect pull_middle(:whole, 25) == (325, 385)
  expect pull_middle(:whole, 250) == (440, 500)
  expect pull_middle(:whole, 290) == (700, 760)
  expect pull_middle(:whole, -9999) == (0, 60)
  expect pull_middle(:whole, 9999) == (4260, 4320)
}

test "a stretched activity stops at its neighbors and at the shortest length" {
  expect pull_middle(:start, -30) == (270, 360)
  expect pull_middle(:start, -500) == (200, 360)
  expect pull_middle(:start, 500) == (350, 360)
  expect pull_middle(:end, 500) == (300, 500)
  expect pull_middle(:end, -500) == (300, 310)
}

test "a gap that's just long enough is found, and a canceled neighbor still takes up room" {
  var plan = plan_of([pass(1, :madrid, 0, 2000), pass(2, :madrid, 2060, 4320)])
  plan.set_canceled(1, true)
  expect pulled(plan, pass(3, :madrid, 0, 60), :whole, 0)?.span == Span { start: 2000, end: 2060 }
  expect pulled(plan, pass(3, :madrid, 0, 61), :whole, 0) is none
}

test "a full lane has no place to offer" {
  plan = plan_of([pass(1, :madrid, 50, 4300)])
  expect pulled(plan, pass(2, :madrid, 0, 60), :whole, 0) is none
}

test "a new activity that fits in no gap fills the nearest one" {
  plan = plan_of([
    pass(1, :madrid, 10, 2000), pass(2, :madrid, 2009, 3000), pass(3, :madrid, 3050, 4320),
  ])
  expect placed(plan, pass(4, :madrid, 0, 60), 500)?.span == Span { start: 0, end: 10 }
  expect placed(plan, pass(4, :madrid, 0, 60), 2000)?.span == Span { start: 3000, end: 3050 }
}

test "the plan accepts every place that's proposed" (pulls: List<(u8, Grip, i16)>) {
  var plan =
    plan_of([pass(1, :madrid, 0, 900), pass(2, :madrid, 900, 910), pass(3, :madrid, 2000, 4000)])
  for (which, grip, minutes) in pulls {
    moved =
      pulled(plan, plan.activities[which % 3], grip, minutes) else panic("its old place is free")
    expect plan.put(moved)
  }
}
