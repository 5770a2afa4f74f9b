// The order in which the partitions are drained, and how the recorder is shared between them.
import page
import extra/panes/divider { Divider }
import extra/sortable { Sortable }
import ../changes
import ../preview
import ../rules/recorder { Partition, recorder_size }
import ../rules/timing { plan_minutes }
import ../words
import ../workspace

// Shares change by this many megabits at a time.
const share_step = 250

live partitions = workspace.plan.recorder.partitions

pub view RecorderPanel() {
  <h3 class="eyebrow">"Shares"</h3>
  <div id="shares">
    for rank, partition in @partitions {
      <span class="share tone-{partition.instrument.name}" style.flex-grow={partition.capacity}/>
      if @partitions.get(rank + 1) is some(next) {
        <Boundary rank={rank} before={partition} after={next}/>
      }
    }
  </div>
  <p class="muted">
    "The recorder holds {words.megabits(recorder_size)}. Drag a divider to move room between instruments."
  </p>
  <h3 class="eyebrow ruled">"Priority"</h3>
  <Sortable
    items={@partitions}
    id={it => it.instrument}
    name={it => it.instrument.label}
    label="Priority"
    class="priorities"
    on.move={changes.make(plan => plan.recorder.reorder(value.from.index, value.to.index))}
  >
    view row(partition) { <Usage partition={partition}/> }
  </Sortable>
  <p class="muted">"The radio empties the top partition first. Drag one to change the order."</p>
}

view Boundary(rank: Size, before: Partition, after: Partition) {
  <Divider
    class="boundary"
    label="{before.instrument.label}'s share"
    size={before.capacity}
    least={0}
    most={before.capacity + after.capacity}
    step={1}
    // It only hears Escape while it has the focus, which a finger doesn't give it.
    on.grab={Window.focus_match("#shares .boundary", rank)}
    on.move={move_boundary(rank, value)}
    on.release={changes.keep_preview()}
  />
}

fn move_boundary(rank: Size, pixels: Int) {
  bar = page.rect("#shares") else return
  divider = page.rect("#shares .boundary") else return
  shares_width = bar.width - divider.width * F64(@partitions.size - 1)
  exact_steps = F64(pixels.abs()) / shares_width * F64(recorder_size / share_step)

  // An arrow key counts as one pixel, which is one step however wide the bar is.
  steps = exact_steps.round().to_int_clamped(1, recorder_size) * pixels.clamp(-1, 1)
  preview.show(plan => plan.recorder.move_boundary(rank, steps * share_step))
}

view Usage(partition: Partition) {
  tallies = workspace.forecast.history(partition.instrument).tallies
  peak = tallies.map(it => it.stored()).max() else 0
  lost = tallies[plan_minutes].lost

  <div class="usage tone-{partition.instrument.name}">
    <strong class="toned">{partition.instrument.label}</strong>
    <span>{words.megabits(partition.capacity)}</span>
    <small class.bad={lost > 0}>
      if lost > 0 {
        "Fills up, and loses {words.megabits(lost)}"
      } else {
        "Peaks at {words.megabits(peak)}"
      }
    </small>
  </div>
}
