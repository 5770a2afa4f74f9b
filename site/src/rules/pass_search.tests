import random
import ../scenarios { Scenario }
import ../words
import ./helpers { needed_by, observation, pass, plan_of, with_low_sky }
import ./recorder { Instrument }
import ./sky { Sky }

fn blank_with(activities: [Activity]) -> Plan {
  var plan = plan_of(activities)
  plan.sky = Scenario.blank.plan().sky
  plan
}

// Madrid's, Goldstone's and Canberra's offers.
fn offered(plan: Plan, id: Int, rate: Rate = 40) -> List<Text> {
  chosen = plan.activity(id) else panic("there's no such observation")
  Station.all.map(station => {
    offer(Forecast(plan), chosen, station, rate).map(it => words.period(it.span)) else "none"
  })
}

test "in the sample, a faster pass for Valles Marineris can be shorter" {
  set_time_limit(120s)
  plan = Scenario.busy.plan()
  expect offered(plan, 4) == ["Day 2 01:00 to 02:40", "none", "Day 1 23:10 to Day 2 01:40"]
  expect offered(plan, 4, rate: 80) == ["Day 2 01:00 to 01:50", "none", "Day 2 00:50 to 01:40"]
}

test "an offer has Mars in view, meets any deadline, and keeps clear of a canceled pass" {
  set_time_limit(120s)
  camera = observation(1, :camera, 0, 100, rate: 40)
  expect offered(blank_with([camera]), 1)
    == ["Day 1 01:00 to 02:40", "Day 1 10:50 to 12:30", "Day 1 00:20 to 02:00"]
  expect offered(blank_with([needed_by(camera, 115)]), 1)
    == ["none", "none", "Day 1 00:10 to 02:00"]

  canceled = Activity { ..pass(2, :madrid, 60, 240), is_canceled: true }
  expect offered(blank_with([camera, canceled]), 1)[0] == "Day 1 04:00 to 05:40"
}

test "no pass saves what overflows behind Mars, or is needed before it's recorded" {
  set_time_limit(120s)
  doomed = each(
    observation(1, :radar, 170, 200, rate: 500),
    needed_by(observation(1, :camera, 540, 640, rate: 40), 480),
  )
  expect offered(blank_with([doomed]), 1, rate: 500) == ["none", "none", "none"]
}

test "an offer can be ten minutes, fill a gap or a station's whole day, or end with the plan" {
  set_time_limit(120s)
  var plan = plan_of([observation(1, :camera, 4290, 4300, rate: 40)])
  plan.sky.blackout = 0
  expect offered(plan, 1) == ["none", "none", "Day 3 23:50 to 24:00"]

  expect plan.put(observation(1, :camera, 0, 10, rate: 66))
  expect offered(plan, 1, rate: 1)
    == ["Day 1 01:00 to 12:00", "Day 1 08:30 to 19:30", "Day 1 15:00 to Day 2 02:00"]

  for (id, start, end) in [(2, 0, 101), (3, 129, 1500), (4, 1520, 4320)] {
    expect plan.put(Activity { ..pass(id, :madrid, start, end), is_canceled: true })
  }

  expect offered(plan, 1, rate: 33)[0] == "Day 2 01:00 to 01:20"
  expect offered(plan, 1, rate: 32)[0] == "none"
}

test "an offer keeps out of a low sky if that's shorter, and is longer if it can't" {
  set_time_limit(120s)
  camera = observation(1, :camera, 0, 100, rate: 40)
  expect offered(with_low_sky(blank_with([camera]), 60), 1)
    == ["Day 1 03:50 to 05:30", "Day 1 10:50 to 12:30", "Day 1 17:50 to 19:30"]

  // These 1,600 Mb take an hour at 20 and ten minutes at 40.
  urgent = needed_by(observation(1, :camera, 0, 40, rate: 40), 130)
  expect offered(with_low_sky(blank_with([urgent]), 60), 1)[0] == "Day 1 01:00 to 02:10"
}

// This follows the ticket's words. It tries every pass, shortest and then earliest first, on a
// forecast that's made afresh.
fn plain_offer(plan: Plan, chosen: Activity, station: Station, rate: Rate) -> Offer? {
  for minutes in 10..=660 by 10 {
    for start in 0..=4320 - minutes by 10 {
      ends = [start, start + minutes - 1]
      if ends.any(it => (it + 1440 - station.rise) % 1440 >= 660) { continue }
      var booked = copy plan
      if not booked.put(pass(999, station, start, start + minutes, rate: rate)) { continue }
      forecast = Forecast(booked)
      arrival = forecast.arrival(chosen) else continue
      if forecast.ledger(chosen, 4320).lost > 0 or arrival > (chosen.needed_by else 4320) {
        continue
      }

      return Offer { span: Span { start, end: start + minutes }, verdict: Verdict.of(forecast) }
    }
  }

  none
}

// Canceled passes leave the station two gaps of four hours, so that there are few passes to try.
fn busy_plan(edit rng: random.Rng, station: Station) -> Plan {
  var plan = plan_of([])
  plan.sky = Sky {
    light_time: 3 + rng.below(20),
    period: 120 + rng.below(361),
    blackout: rng.below(61),
  }

  plan.recorder.reorder(rng.below(4), rng.below(4))
  opens = station.rise - 40 + rng.below(540)
  for (start, end) in [(0, opens), (opens + 240, opens + 1440), (opens + 1680, 4320)] {
    expect plan.put(Activity { ..pass(plan.unused_id(), station, start, end), is_canceled: true })
  }

  for at in 0..12 {
    (id, start, rate) = (plan.unused_id(), rng.below(1500), 10 + rng.below(30))
    end = start + 10 + rng.below(200)
    _ = plan.put(
      if at % 4 == 3 {
        pass(id, Station.all[rng.below(3)], start, end, rate: rate)
      } else {
        observation(id, Instrument.all[rng.below(4)], start, end, rate: rate)
      }
    )
  }

  plan
}

test "the search agrees with trying every pass" {
  set_time_limit(120s)
  (station, has_low_sky) = (Station.all[each(0..3)], each(false, true))
  var rng = random.new(Int(station)), lengths = List<Int>()
  for _ in 0..36 {
    var plan = busy_plan(edit rng, station)
    if has_low_sky { plan.sky.low_sky = 1 + rng.below(120) }
    observations = plan.observations()
    var chosen = copy observations[rng.below(observations.size)]
    if rng.below(2) == 0 { chosen.needed_by = chosen.span.end + rng.below(1700) }
    expect plan.put(chosen)

    rate = 20 + rng.below(100)
    found = offer(Forecast(plan), chosen, station, rate)
    expect found == plain_offer(plan, chosen, station, rate)
    lengths.push(found?.span.minutes() else 0)
  }

  // The plans have to be varied enough to tell.
  expect lengths.count(it => it == 0) >= 3 and lengths.count(it => it > 20) >= 10
}
