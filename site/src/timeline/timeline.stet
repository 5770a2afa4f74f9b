// The planning strip: Mars at the top, Earth at the bottom, and time running to the right.
import ../rules/sky { Station }
import ../workspace
import ./lanes { InstrumentLane, StationLane }
import ./radio { Beams, Radio }
import ./ruler { Playhead, Ruler }
import ./toolbar { Toolbar }
import ./zoom

pub view Timeline() {
  <section class="timeline" aria-label="Timeline">
    <Toolbar/>
    <div class="scroller" id="scroller">
      <div class="strip" style.--scale={zoom.scale}>
        <Ruler/>
        for rank, partition in workspace.plan.recorder.partitions {
          <InstrumentLane partition={partition} rank={rank}/>
        }
        <Radio/>
        <Beams/>
        for station in Station.all { <StationLane station={station}/> }
        <Playhead/>
      </div>
    </div>
  </section>
}
