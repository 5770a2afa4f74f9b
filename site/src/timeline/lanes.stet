// The rows that hold observations and passes.
import ../editing
import ../rules/activity { Lane }
import ../rules/reception { reception }
import ../rules/recorder { Partition }
import ../rules/sky { Station }
import ../search
import ../words
import ../workspace
import ./bar { Bar }
import ./fill { Fill }
import ./ruler
import ./track { Band, Track }

live sky = workspace.plan.sky
live blackouts = @sky.blackouts()
live silences = @sky.silences()

pub view InstrumentLane(partition: Partition, rank: Int) {
  instrument = partition.instrument

  <Track
    class="instrument tone-{instrument.name}"
    role="group"
    aria-label="{instrument.label} lane"
  >
    view heading() {
      <strong>{instrument.label}</strong>
      <small>"Priority {rank + 1}"</small>
      <small>"Holds {words.megabits(partition.capacity)}"</small>
    }
    for i, span in @blackouts key i { <Band span={span} class="blackout"/> }
    <Fill instrument={instrument}/>
    <Bars lane={:instrument(instrument)}/>
  </Track>
}

pub view StationLane(station: Station) {
  live below_horizon = station.below_horizon()
  live low_spans = @sky.low_spans(station)
  live passes = workspace.plan.activities.filter(it => it.lane == :station(station))
  live receiving = @passes.flat_map(pass => reception(workspace.forecast, pass).spans)

  <Track
    class="station tone-earth"
    id="lane-{station.name}"
    role="group"
    aria-label="{station.label} lane"
  >
    view heading() { <strong>{station.label}</strong> }
    for i, span in @silences key i { <Band span={span} class="blackout"/> }
    for i, span in @below_horizon key i { <Band span={span} class="below-horizon"/> }
    for i, span in @receiving key i { <Band span={span} class="receiving"/> }
    for i, span in @low_spans key i { <Band span={span} class="low-sky"/> }
    <Bars lane={:station(station)}/>
    if search.offers?.get(station) is some(offer) { <Band span={offer.span} class="offer"/> }
  </Track>
}

view Bars(lane: Lane) {
  // A double click only says which pixel it's in, and that's several minutes wide. Its presses are
  // exact.
  var pressed_minute = 0

  <div
    class="bars"
    on.pointerdown={@pressed_minute = ruler.minute_under(event.client_x)}
    on.dblclick={
      start = ruler.minute_at(event.client_x) / 10 * 10

      // A bar's grips reach into the gaps beside it, and can cover all of a short one.
      if editing.add_in_gap(lane, start, @pressed_minute) { return }
      if event.target_is_self { editing.add(lane, start) }
    }
  >
    for activity in workspace.plan.activities if activity.lane == lane {
      <Bar activity={activity}/>
    }
  </div>
}
