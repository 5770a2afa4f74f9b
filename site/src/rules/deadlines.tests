import ./helpers { Sketch, needed_by, observation, pass, plan_of, sketched_plan }
import ./sky { Sky }

// The weather's partition holds 3,000 Mb, and the pass brings home 100 a minute from 400 to 440.
fn standing_of(activity: Activity) -> Standing? {
  standing(Forecast(plan_of([activity, pass(9, :madrid, 400, 440, rate: 100)])), activity)
}

test "a deadline is met up to the minute in which the last megabit lands" {
  short = observation(1, :weather, 0, 100)
  expect [0, 409, 410, 411, 4319].map(it => standing_of(needed_by(short, it)))
    == [:late(410), :late(1), :met(0), :met(1), :met(3909)]
}

test "a deadline is missed if one megabit is lost or left aboard, however early the rest is" {
  expect standing_of(needed_by(observation(1, :weather, 0, 300), 4319)) == :met(3889)
  expect standing_of(needed_by(observation(1, :weather, 0, 158, rate: 19), 4319)) == :missed
  expect standing_of(needed_by(observation(1, :weather, 400, 430, rate: 1), 4319)) == :missed
}

test "nothing is judged without a deadline, or once the observation is canceled" {
  short = observation(1, :weather, 0, 100)
  expect standing_of(short) is none
  expect standing_of(Activity { ..needed_by(short, 500), is_canceled: true }) is none
}

test "deadlines change nothing that's sent, and each is met just when all has landed" (
  sky: Sky,
  sketches: [Sketch; 12],
  choice: u8,
) {
  var plan = sketched_plan(sky, sketches)
  without = Forecast(plan)
  for at, it in plan.observations() { expect plan.put(needed_by(it, (choice + at * 7) * 10)) }
  forecast = Forecast(plan)
  expect forecast.link == without.link and forecast.histories == without.histories

  for it in plan.observations() {
    landed = forecast.ledger(it, it.needed_by else panic("each has one")).delivered
    expect (standing(forecast, it) is some(:met(_))) == (landed == it.rate * it.span.minutes())
  }
}
