import ./helpers { Sketch, observation, pass, plan_of, sketched_plan, with_low_sky }
import ./sky { Sky, Station }

fn sending_times(forecast: Forecast, instrument: Instrument) -> List<(Int, Int)> {
  history = forecast.history(instrument)
  whole_plan
    .runs_where(minute => history.sent_during(minute) > 0)
    .map(it => (Int(it.start), Int(it.end)))
}

test "sending starts one light time before a pass, and pauses behind Mars" {
  forecast =
    Forecast(plan_of([observation(1, :camera, 0, 50, rate: 100), pass(2, :madrid, 80, 160)]))
  expect sending_times(forecast, :camera) == [(70, 100), (120, 150)]
  expect forecast.total(100) == Ledger { delivered: 200, in_flight: 100, stored: 4700 }
}

test "a pass hears nothing before Mars rises, or once it's canceled" {
  var plan = plan_of([observation(1, :camera, 0, 50, rate: 100), pass(2, :goldstone, 400, 540)])
  expect sending_times(Forecast(plan), :camera) == [(500, 530)]
  plan.set_canceled(2, true)
  expect sending_times(Forecast(plan), :camera).is_empty()
}

test "the higher priority goes first, even if its data is newer" {
  (early, late) = (observation(1, :radar, 0, 10), observation(2, :camera, 20, 30))
  var plan = plan_of([early, late, pass(3, :madrid, 70, 200)])
  expect (Forecast(plan).arrival(early), Forecast(plan).arrival(late)) == (90, 80)
  plan.recorder.reorder(3, 0)
  expect (Forecast(plan).arrival(early), Forecast(plan).arrival(late)) == (80, 90)
}

test "two stations at once are no faster than the faster one" {
  forecast = Forecast(plan_of([
    pass(1, :madrid, 500, 560, rate: 30),
    pass(2, :goldstone, 540, 590, rate: 50),
  ]))
  expect [489, 490, 530, 579, 580].map(minute => forecast.link[minute]) == [0, 30, 50, 50, 0]
}

test "the link is halved for what will arrive while Mars is low" {
  // Mars is low at Madrid from minute 60 to 90 and from 690 to 720, and the light time is ten.
  forecast = Forecast(with_low_sky(plan_of([pass(1, :madrid, 0, 800, rate: 41)]), 30))
  expect [49, 50, 79, 80, 679, 680, 699].map(minute => forecast.link[minute])
    == [0, 21, 21, 41, 41, 21, 21]
}

test "an empty plan has nothing to account for" {
  expect Forecast(plan_of([])).total(plan_minutes) == Ledger {}
}

test "the largest plan is accounted for" {
  set_time_limit(120s)
  var plan = plan_of([])
  plan.sky.blackout = 0
  for start in 0..plan_minutes by 10 {
    for instrument in Instrument.all {
      expect plan.put(observation(plan.activities.size, instrument, start, start + 10, rate: 500))
    }

    for station in Station.all {
      expect plan.put(pass(plan.activities.size, station, start, start + 10, rate: 500))
    }
  }

  // It records 2,000 Mb in each of 4,320 minutes, and sends 500 in all but the first and the last
  // ten.
  expect Forecast(plan).total(plan_minutes)
    == Ledger { delivered: 2_154_500, stored: 24_000, lost: 6_461_500 }
}

// The plain model below keeps real queues of labeled chunks, and shares no code with the forecast.
type Chunk { id: Int, amount: Int, lands: Int = 0 }

type Model {
  queues: List<List<Chunk>> = [[], [], [], []],
  flying: List<Chunk> = [],
  ledgers: Map<Int, Ledger> = Map(),
  last_landing: Map<Int, Int> = Map(),
}

fn model_link(plan: Plan, minute: Int) -> Int {
  if minute % plan.sky.period + plan.sky.blackout >= plan.sky.period { return 0 }
  heard = minute + plan.sky.light_time
  var best = 0
  for it in plan.activities {
    :station(station) = it.lane else continue
    minutes_up = (heard + 1440 - station.rise) % 1440
    if minutes_up < 660 and not it.is_canceled and it.span.start <= heard < it.span.end {
      is_low = min(minutes_up + 1, 660 - minutes_up) <= plan.sky.low_sky
      best = max(best, if is_low { it.rate - it.rate / 2 } else { it.rate })
    }
  }

  best
}

fn Model.send(edit self, plan: Plan, minute: Int) {
  var budget = model_link(plan, minute)
  for edit queue in @queues {
    while budget > 0 and not queue.is_empty() {
      (id, amount) = (queue[0].id, min(queue[0].amount, budget))
      budget -= amount
      queue[0].amount -= amount
      if queue[0].amount == 0 { _ = queue.remove(0) }
      @flying.push(Chunk { id, amount, lands: minute + 1 + plan.sky.light_time })
      edit account = @ledgers.get_or_insert(id, Ledger {})
      account.stored -= amount
      account.in_flight += amount
    }
  }
}

fn Model.record(edit self, plan: Plan, minute: Int) {
  for it in plan.activities {
    if it.is_canceled or minute < it.span.start or minute >= it.span.end { continue }
    for rank, partition in plan.recorder.partitions {
      if it.lane != :instrument(partition.instrument) { continue }
      amount = min(it.rate, partition.capacity - @queues[rank].sum(chunk => chunk.amount))
      if amount > 0 { @queues[rank].push(Chunk { id: it.id, amount }) }
      edit account = @ledgers.get_or_insert(it.id, Ledger {})
      account.stored += amount
      account.lost += it.rate - amount
    }
  }
}

fn Model.land(edit self, now: Int) {
  while @flying.first()?.lands == now {
    chunk = @flying.remove(0)
    edit account = @ledgers.get_or_insert(chunk.id, Ledger {})
    account.in_flight -= chunk.amount
    account.delivered += chunk.amount
    @last_landing[chunk.id] = now
  }
}

test "a forecast agrees with a model that has real queues" (
  sky: Sky,
  sketches: [Sketch; 12],
  choice: u8,
) {
  set_time_limit(120s)
  var plan = sketched_plan(sky, sketches), model = Model {}
  plan.recorder.reorder(choice % 4, choice / 4 % 4)
  plan.recorder.move_boundary(choice % 3, Int(choice) * 50 - 6000)
  plan.set_canceled(choice % 16, true)
  forecast = Forecast(plan)

  for now in 1..=plan_minutes {
    model.send(plan, now - 1)
    model.record(plan, now - 1)
    model.land(now)
    if now % 45 != 0 { continue }
    for it in plan.activities {
      expect forecast.ledger(it, now) == (model.ledgers.get(it.id) else Ledger {})
    }

    accounts = model.ledgers.values()
    expect forecast.total(now) == Ledger {
      delivered: accounts.sum(it => it.delivered),
      in_flight: accounts.sum(it => it.in_flight),
      stored: accounts.sum(it => it.stored),
      lost: accounts.sum(it => it.lost),
    }
  }

  for it in plan.activities {
    is_home = model.ledgers.get(it.id)?.stored == 0
    expect forecast.arrival(it).map(at => Int(at))
      == if is_home { model.last_landing.get(it.id) } else { none }
  }
}
