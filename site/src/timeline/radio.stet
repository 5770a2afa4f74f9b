// The two rows between Mars and Earth: what the radio sends, and the signal on its way.
import ../workspace
import ./shapes
import ./track { Chart, Track }

pub view Radio() {
  (link, histories) = (workspace.forecast.link, workspace.forecast.histories)
  fastest = link.max() else 0

  <Track class="radio tone-earth">
    view heading() {
      <strong>"Radio"</strong>
      <small>
        if fastest > 0 { "Up to {fastest} Mb/min" } else { "No contact" }
      </small>
    }
    <Chart height={fastest}>
      <polygon class="possible" points={shapes.steps(minute => link[minute])}/>

      // Each shape includes the higher priorities, which are then drawn over it.
      for rank, partition in reverse workspace.plan.recorder.partitions {
        <polygon
          class="sent tone-{partition.instrument.name}"
          points={shapes.steps(minute => histories[..rank + 1].sum(it => it.sent_during(minute)))}
        />
      }
    </Chart>
  </Track>
}

// Each beam leans to the right by one light time.
pub view Beams() {
  live bursts = workspace.forecast.bursts()

  lag = workspace.plan.sky.light_time

  <Track class="beams">
    view heading() { <small>"{lag} min to Earth"</small> }
    <Chart height={1}>
      for i, burst in @bursts key i {
        <polygon
          class="beam"
          points="{burst.start},1 {burst.end},1 {burst.end + lag},0 {burst.start + lag},0"
        />
      }
    </Chart>
  </Track>
}
