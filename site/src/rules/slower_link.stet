// A slower link never helps. The proofs about canceling a pass, adding one, deadlines and a low sky
// all come down to this.
import ./activity { Activity }
import ./forecast { Forecast }
import ./history { History }
import ./ledger { Ledger }
import ./sky { LightTime, Sky }
import ./timing { Minute, Span, plan_minutes }

part low_sky

// The two have the same light time and recorder and record the same, and `worse` can never send
// faster.
pub spec fn has_slower_link(worse: Forecast, better: Forecast) -> Bool {
  worse.plan.sky.light_time == better.plan.sky.light_time
    and worse.plan.recorder == better.plan.recorder
    and (every minute in 0..plan_minutes { worse.link[minute] <= better.link[minute] })
    and every rank in 0..better.histories.size {
      every minute in 0..plan_minutes {
        worse.histories[rank].inflow[minute] == better.histories[rank].inflow[minute]
      }
    }
}

pub proof fn slower_link_never_helps(
  better: Forecast,
  worse: Forecast,
  observation: Activity,
  now: Minute,
) {
  require has_slower_link(worse, better)
  claim worse.ledger(observation, now).lost >= better.ledger(observation, now).lost
  claim worse.ledger(observation, now).delivered <= better.ledger(observation, now).delivered

  if observation.lane is :instrument(instrument) {
    spec rank = better.plan.recorder.rank(instrument)
    every_partition_is_offered_less(better, worse, rank)
    ledger_falls_behind(
      better.histories[rank],
      worse.histories[rank],
      observation.span,
      now,
      better.plan.sky.light_time,
    )
  }
}

// If neither link is ever the faster, then each partition keeps, loses and sends just the same.
pub proof fn same_link_same_histories(one: Forecast, other: Forecast) {
  require has_slower_link(one, other) and has_slower_link(other, one)
  claim one.link == other.link and one.histories == other.histories

  // Each partition is offered no more than its twin, and no less.
  prove every rank in 0..one.histories.size { one.histories[rank] == other.histories[rank] } by {
    every_partition_is_offered_less(one, other, rank)
    every_partition_is_offered_less(other, one, rank)
    same_offer_same_history(one.histories[rank], other.histories[rank])
  }
}

proof fn same_offer_same_history(one: History, other: History) {
  require is_offered_less(one, other) and is_offered_less(other, one)
  claim one == other

  // Neither gets ahead of the other.
  prove every now in 0..=plan_minutes { one.tallies[now] == other.tallies[now] } by {
    falls_behind(one, other, 0, now)
    falls_behind(other, one, 0, now)
  }
}

// The two differ only in that `worse` is never offered more of the link.
pub spec fn is_offered_less(worse: History, better: History) -> Bool {
  worse.capacity == better.capacity and every minute in 0..plan_minutes {
    worse.inflow[minute] == better.inflow[minute]
      and worse.offered[minute] <= better.offered[minute]
  }
}

pub proof fn every_partition_is_offered_less(better: Forecast, worse: Forecast, rank: Size) {
  require has_slower_link(worse, better) and rank < better.histories.size
  claim is_offered_less(worse.histories[rank], better.histories[rank])

  decreases rank

  if rank > 0 {
    every_partition_is_offered_less(better, worse, rank - 1)
    prove every minute in 0..plan_minutes {
      worse.histories[rank].offered[minute] <= better.histories[rank].offered[minute]
    } by {
      falls_behind(better.histories[rank - 1], worse.histories[rank - 1], 0, minute)
    }
  }
}

// Take the data that's recorded from `start` on. By `now`, the partition that's offered less has
// kept no more of it, and its radio has got no further into it.
pub proof fn falls_behind(better: History, worse: History, start: Minute, now: Minute) {
  require is_offered_less(worse, better) and start <= now
  claim worse.tallies[now].stored() >= better.tallies[now].stored()
  claim worse.tallies[now].kept - worse.tallies[start].kept
    <= better.tallies[now].kept - better.tallies[start].kept
  claim worse.tallies[now].lost - worse.tallies[start].lost
    >= better.tallies[now].lost - better.tallies[start].lost
  claim worse.tallies[now].sent - worse.tallies[start].kept
    <= better.tallies[now].sent - better.tallies[start].kept

  decreases now

  if now > 0 { falls_behind(better, worse, min(start, now - 1), now - 1) }
}

proof fn ledger_falls_behind(
  better: History,
  worse: History,
  span: Span,
  now: Minute,
  light_time: LightTime,
) {
  require is_offered_less(worse, better)
  claim Ledger.at(worse, span, now, light_time).lost
    >= Ledger.at(better, span, now, light_time).lost
  claim Ledger.at(worse, span, now, light_time).delivered
    <= Ledger.at(better, span, now, light_time).delivered

  spec start = min(span.start, now)
  spec landed = max(now - light_time, 0)
  falls_behind(better, worse, start, min(span.end, now))
  if start <= landed { falls_behind(better, worse, start, landed) }
}
