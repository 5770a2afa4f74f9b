// What happens to the whole recorder if a plan is flown.
import ./activity { Activity, Lane, Rate }
import ./flows
import ./history { History }
import ./ledger { Ledger, Place, arrival }
import ./plan { Plan }
import ./recorder { Instrument }
import ./timing { Minute, Span, plan_minutes, whole_plan }

part promises
part totals

// There's a history for each of the plan's partitions, in the same order. `link` is how much the
// radio can send during each minute.
pub type Forecast {
  pub readonly plan: Plan,
  pub readonly link: List<Rate>,
  pub readonly histories: List<History>,
}
  claim flows.is_link(@link, @plan)
  claim @histories.size == @plan.recorder.partitions.size
  claim follow_plan(@histories, @plan) and share_link(@histories, @link)

pub spec fn follow_plan(histories: [History], plan: Plan) -> Bool {
  every rank, history in histories {
    history.capacity == plan.recorder.partitions[rank].capacity
      and flows.is_inflow(
        history.inflow,
        plan.activities,
        plan.recorder.partitions[rank].instrument,
      )
  }
}

// The first partition is offered the whole link, and each other what the one before it left.
pub spec fn share_link(histories: [History], link: [Rate]) -> Bool {
  every rank, history in histories {
    every minute in 0..plan_minutes {
      history.offered[minute] == offer(histories, link, rank, minute)
    }
  }
}

pub spec fn offer(histories: [History], link: [Rate], rank: Int, minute: Int) -> Int {
  if rank == 0 { return link[minute] }
  histories[rank - 1].offered[minute] - histories[rank - 1].sent_during(minute)
}

pub fn Forecast.new(plan: Plan) -> Forecast {
  claim never panics
  claim result.plan == plan

  Forecast.over(plan, flows.link(plan))
}

// Returns the forecast with one more pass. It builds on this one's link, so the time that it takes
// doesn't grow with the number of passes.
pub fn Forecast.with_pass(self, pass: Activity) -> Forecast {
  proved require every it in @plan.activities { it.id != pass.id and not it.clashes_with(pass) }
  claim never panics
  claim result.plan.activities == @plan.activities + [pass]
  claim result.plan.sky == @plan.sky and result.plan.recorder == @plan.recorder

  var plan = copy @plan
  _ = plan.put(pass)
  link: List<Rate> = List.filled_by(plan_minutes, minute => {
    if flows.can_reach(plan.sky, pass, minute) {
      max(@link[minute], flows.rate_at(plan.sky, pass, minute))
    } else {
      @link[minute]
    }
  })

  Forecast.over(plan, link)
}

fn Forecast.over(take plan: Plan, take link: List<Rate>) -> Forecast {
  proved require flows.is_link(link, plan)
  claim never panics
  claim result.plan == plan

  var histories = List<History>()
  for rank, partition in plan.recorder.partitions {
    invariant histories.size == rank

    offered = if histories.last() is some(previous) { previous.unused() } else { link }
    histories.push(History(partition.capacity, flows.inflow(plan, partition.instrument), offered))
  }

  Forecast { plan, link, histories }
}

pub fn Forecast.history(self, instrument: Instrument) -> read History {
  claim every rank, partition in @plan.recorder.partitions {
    if partition.instrument == instrument { result == @histories[rank] }
  }

  @histories[@plan.recorder.rank(instrument)]
}

// Where an observation's data is at `now`. A pass records nothing.
pub fn Forecast.ledger(self, activity: Activity, now: Minute) -> Ledger {
  claim never panics

  :instrument(instrument) = activity.lane else return Ledger {}
  Ledger.at(@history(instrument), activity.span, now, @plan.sky.light_time)
}

// Where all of the data is at `now`.
pub fn Forecast.total(self, now: Minute) -> Ledger {
  claim never panics

  ledgers = @histories.map(history => Ledger.at(history, whole_plan, now, @plan.sky.light_time))
  Ledger {
    delivered: ledgers.sum(it => it.delivered),
    in_flight: ledgers.sum(it => it.in_flight),
    stored: ledgers.sum(it => it.stored),
    lost: ledgers.sum(it => it.lost),
  }
}

pub fn Forecast.arrival(self, activity: Activity) -> Minute? {
  claim never panics

  :instrument(instrument) = activity.lane else return none
  arrival(@history(instrument), activity.span, @plan.sky.light_time)
}

pub fn Forecast.sent_during(self, minute: Int) -> Int {
  require 0 <= minute < plan_minutes
  claim never panics
  claim result >= 0
  claim result == min(@histories.sum(it => it.tallies[minute].stored()), Int(@link[minute]))

  proof earlier_ranks_take_their_fill(self, @histories.size, minute)
  @histories.sum(it => it.sent_during(minute))
}

// Returns the stretches in which the radio is sending.
pub fn Forecast.bursts(self) -> List<Span> {
  whole_plan.runs_where(minute => @sent_during(minute) > 0)
}
