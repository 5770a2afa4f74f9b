// One partition's life, minute by minute.
//
// A partition works like a tape. The megabits that it keeps are numbered in the order that they
// came, and it always sends the lowest numbers that are left. So three running totals are enough to
// say where any megabit is at any moment, and ledger.stet reads that from them.
import ./activity { Rate, max_rate }
import ./recorder { Capacity }
import ./timing { Span, plan_minutes, whole_plan }

pub type Megabits = Int where 0 <= it <= max_rate * plan_minutes

// The totals since the plan began.
pub data Tally { kept: Megabits = 0, lost: Megabits = 0, sent: Megabits = 0 } where sent <= kept

pub fn Tally.stored(self) -> Int { @kept - @sent }

// `inflow` is what the instrument records during each minute, and `offered` is how much the radio
// could take from this partition then. There's a tally for each moment, including the last.
pub type History {
  pub readonly capacity: Capacity,
  pub readonly inflow: List<Rate>,
  pub readonly offered: List<Rate>,
  pub readonly tallies: List<Tally>,
}
  claim @inflow.size == plan_minutes and @offered.size == plan_minutes
  claim @tallies.size == plan_minutes + 1 and @tallies[0] == Tally {}
  claim every minute in 0..plan_minutes {
    is_fair_minute(
      @tallies[minute],
      @tallies[minute + 1],
      @inflow[minute],
      @offered[minute],
      @capacity,
    )
  }
  // A partition never holds more than its share.
  claim every tally in @tallies { tally.stored() <= @capacity }

pub spec fn is_fair_minute(
  before: Tally,
  after: Tally,
  inflow: Int,
  offered: Int,
  capacity: Int,
) -> Bool {
  (kept, lost, sent) =
    (after.kept - before.kept, after.lost - before.lost, after.sent - before.sent)
  is_accounted_for = kept >= 0 and lost >= 0 and kept + lost == inflow
  loses_only_when_full = lost == 0 or after.stored() == capacity
  sends_all_it_can = sent == min(before.stored(), offered)
  is_accounted_for and loses_only_when_full and sends_all_it_can
}

pub fn History.new(
  capacity: Capacity,
  take inflow: List<Rate>,
  take offered: List<Rate>,
) -> History {
  require inflow.size == plan_minutes and offered.size == plan_minutes
  claim never panics
  claim result.capacity == capacity and result.inflow == inflow and result.offered == offered

  var tallies: List<Tally> = [Tally {}]
  for minute in 0..plan_minutes {
    invariant tallies[minute].kept + tallies[minute].lost <= max_rate * minute
    invariant tallies[minute].stored() <= capacity

    tallies.push(tallies[minute].a_minute_later(inflow[minute], offered[minute], capacity))
  }

  History { capacity, inflow, offered, tallies }
}

// Only data that was aboard when the minute began can be sent. New data can use the room that this
// frees, and whatever still doesn't fit is lost.
fn Tally.a_minute_later(self, inflow: Rate, offered: Rate, capacity: Capacity) -> Tally {
  sending = min(@stored(), offered)
  keeping = min(inflow, capacity - @stored() + sending)
  Tally { kept: @kept + keeping, lost: @lost + inflow - keeping, sent: @sent + sending }
}

pub fn History.sent_during(self, minute: Int) -> Int {
  require 0 <= minute < plan_minutes
  claim never panics
  claim result == min(@tallies[minute].stored(), @offered[minute])

  @tallies[minute + 1].sent - @tallies[minute].sent
}

pub fn History.lost_during(self, minute: Int) -> Int {
  require 0 <= minute < plan_minutes
  claim never panics

  // It's what came in and wasn't kept.
  claim result == @inflow[minute] - (@tallies[minute + 1].kept - @tallies[minute].kept)

  @tallies[minute + 1].lost - @tallies[minute].lost
}

// Returns the stretches in which this loses more than `other` does.
pub fn History.losses_beyond(self, other: History) -> List<Span> {
  whole_plan.runs_where(minute => @lost_during(minute) > other.lost_during(minute))
}

// Returns how much of each minute's offer this partition leaves for the next one.
pub fn History.unused(self) -> List<Rate> {
  claim result.size == plan_minutes
  claim every minute in 0..plan_minutes {
    result[minute] == @offered[minute] - @sent_during(minute)
  }

  List.filled_by(plan_minutes, minute => Rate(@offered[minute] - @sent_during(minute)))
}
