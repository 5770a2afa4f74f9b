// Where the data from one stretch of recording is, at a given moment.
import ./history { History }
import ./sky { LightTime }
import ./timing { Minute, Span, plan_minutes, whole_plan }

pub data Ledger { delivered: Int = 0, in_flight: Int = 0, stored: Int = 0, lost: Int = 0 }

pub fn Ledger.recorded(self) -> Int { @delivered + @in_flight + @stored + @lost }

pub table Place | label: Str {
  delivered     | "Delivered"
  in_flight     | "In flight"
  stored        | "Still stored"
  lost          | "Lost"
}

pub fn Place.amount_in(self, ledger: Ledger) -> Int {
  match self {
    :delivered => ledger.delivered
    :in_flight => ledger.in_flight
    :stored => ledger.stored
    :lost => ledger.lost
  }
}

// Accounts for what a partition's instrument recorded during `span`, as things stand at `now`.
pub fn Ledger.at(history: History, span: Span, now: Minute, light_time: LightTime) -> Ledger {
  claim never panics

  // Every megabit that has been recorded so far is in exactly one of the four places.
  claim result.recorded()
    == history.inflow[min(span.start, now)..min(span.end, now)].sum(it => Int(it))
  claim result.delivered >= 0 and result.in_flight >= 0 and result.stored >= 0 and result.lost >= 0

  (first, last) = (history.tallies[min(span.start, now)], history.tallies[min(span.end, now)])
  arrived = history.tallies[max(now - light_time, 0)].sent
  proof totals_grow(history, max(now - light_time, 0), now)

  // The span's megabits are numbered from first.kept up to last.kept.
  delivered_to = Int(arrived).clamp(first.kept, last.kept)
  sent_to = Int(history.tallies[now].sent).clamp(first.kept, last.kept)
  Ledger {
    delivered: delivered_to - first.kept,
    in_flight: sent_to - delivered_to,
    stored: last.kept - sent_to,
    lost: last.lost - first.lost,
  }
}

// Returns the moment when the last of what was kept from `span` reaches Earth. It's none if nothing
// was kept, or if some hasn't arrived when the plan ends.
pub fn arrival(history: History, span: Span, light_time: LightTime) -> Minute? {
  (first, last) = (history.tallies[span.start], history.tallies[span.end])
  if first.kept == last.kept { return none }
  all_sent = try history.tallies.find_where(tally => tally.sent >= last.kept)
  Minute.of(all_sent + light_time)
}

// A partition's ledger reports what really happened in it, and nothing is delivered until a whole
// light time after it was sent.
pub proof fn agrees_with_history(history: History, now: Minute, light_time: LightTime) {
  spec whole = Ledger.at(history, whole_plan, now, light_time)
  claim whole.stored == history.tallies[now].stored() and whole.lost == history.tallies[now].lost
  claim whole.delivered == if now < light_time { 0 } else { history.tallies[now - light_time].sent }
  claim whole.in_flight == history.tallies[now].sent - whole.delivered
}

// Within a partition, none of the newer data leaves while any of the older is still aboard, and
// none lands while any of the older is in flight.
pub proof fn oldest_goes_first(
  history: History,
  older: Span,
  newer: Span,
  now: Minute,
  light_time: LightTime,
) {
  require older.end <= newer.start

  spec first = Ledger.at(history, older, now, light_time)
  spec second = Ledger.at(history, newer, now, light_time)
  claim if second.delivered + second.in_flight > 0 { first.stored == 0 }
  claim if second.delivered > 0 { first.in_flight == 0 }

  totals_grow(history, min(older.end, now), min(newer.start, now))
}

// An arrival time is the first moment when all that was kept has been delivered.
pub proof fn arrival_is_exact(history: History, span: Span, now: Minute, light_time: LightTime) {
  spec kept = history.tallies[span.end].kept - history.tallies[span.start].kept
  claim (arrival(history, span, light_time) is some(moment) and moment <= now)
    == (kept > 0 and Ledger.at(history, span, now, light_time).delivered == kept)

  prove every to in 0..plan_minutes + 1 {
    every from in 0..to + 1 {
      history.tallies[from].sent <= history.tallies[to].sent
        and history.tallies[from].kept <= history.tallies[to].kept
    }
  }
}

// How much of all that was recorded before `moment` is in this place at `now`.
pub spec fn running_amount(
  history: History,
  place: Place,
  moment: Int,
  now: Minute,
  light_time: LightTime,
) -> Int {
  tally = history.tallies[min(moment, now)]
  arrived = min(tally.kept, history.tallies[max(now - light_time, 0)].sent)
  sent = min(tally.kept, history.tallies[now].sent)
  match place {
    :delivered => arrived
    :in_flight => sent - arrived
    :stored => tally.kept - sent
    :lost => tally.lost
  }
}

// A span's ledger is the change in a running amount from its start to its end. So however a
// recording is cut into observations, their ledgers add up to its own.
pub proof fn ledger_is_a_difference(
  history: History,
  place: Place,
  span: Span,
  now: Minute,
  light_time: LightTime,
) {
  claim place.amount_in(Ledger.at(history, span, now, light_time))
    == running_amount(history, place, span.end, now, light_time)
      - running_amount(history, place, span.start, now, light_time)
}

pub proof fn totals_grow(history: History, from: Int, to: Int) {
  require 0 <= from <= to <= plan_minutes

  spec before = history.tallies[from]
  spec after = history.tallies[to]
  claim before.kept <= after.kept and before.lost <= after.lost and before.sent <= after.sent
  claim after.kept + after.lost
    == before.kept + before.lost + history.inflow[from..to].sum(it => Int(it))

  decreases to

  if from < to { totals_grow(history, from, to - 1) }
}
