// Where all the data is at the playhead.
import ../panels/ledger_bar { LedgerBar }
import ../rules/recorder { Partition }
import ../words
import ../workspace
import ./caption { caption }
import ./playhead
import ./scene { Scene }

pub view Replay() {
  <section class="panel" id="replay">
    <div class="side">
      <h2 class="eyebrow">"In the recorder"</h2>
      for partition in workspace.plan.recorder.partitions { <Gauge partition={partition}/> }
    </div>
    <figure>
      <Scene/>
      <figcaption>{caption(workspace.forecast, playhead.now)}</figcaption>
    </figure>
    <div class="side">
      <h2 class="eyebrow">"By {words.moment(playhead.now)}"</h2>
      <LedgerBar ledger={workspace.forecast.total(playhead.now)}/>
    </div>
  </section>
}

view Gauge(partition: Partition) {
  stored = workspace.forecast.history(partition.instrument).tallies[playhead.now].stored()

  <div class="gauge tone-{partition.instrument.name}">
    <div class="label">{partition.instrument.label}</div>
    <span class.bad={stored == partition.capacity}>
      if stored == partition.capacity { "Full" } else { {words.megabits(stored)} }
    </span>
    <div class="tank"><div style.width="{100 * stored / max(partition.capacity, 1)}%"/></div>
  </div>
}
