// While something is being dragged, the page shows the plan as it would be if that were let go.
import ./rules/plan { Plan }
import ./saving

pub var draft: Plan? = none

var times_ended = 0

// Shows a change to the settled plan without saving it, in place of any earlier preview.
pub fn show(make_change: fn(edit Plan)) {
  var next = copy saving.settled
  make_change(edit next)
  @draft = next
}

// Goes back to showing the settled plan. The preview is lost, unless it has just been saved.
pub fn end() {
  @draft = none
  @times_ended += 1
}

// Waits for the next `end`, whoever calls it, and even if no preview is showing by then.
pub fn wait_for_end() {
  before = copy @times_ended
  await until @times_ended != before
}

// A preview is of the plan as it was, so it can't outlast another tab's change.
task end_at_outside_change {
  restart on saving.outside_changes

  end()
}
