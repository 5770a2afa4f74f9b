// Changing the plan, and Undo and Redo. Each of those saves the plan, and ends any preview.
import extra/undo { History }
import ./preview
import ./rules/plan { Plan }
import ./saving
import ./workspace

var history = History<Plan>.new()

// Undo mustn't erase another tab's work, so the history is void once there has been any since it
// began.
var outside_changes_before = 0
live is_history_void = @outside_changes_before != saving.outside_changes

pub live can_undo = not @is_history_void and @history.can_undo()
pub live can_redo = not @is_history_void and @history.can_redo()

pub fn make(change: fn(edit Plan)) {
  preview.show(change)
  keep_preview()
}

pub fn keep_preview() { _ = commit(workspace.plan) }

// Makes `next` the plan, as one step for Undo. Returns whether there was such a step.
pub fn commit(next: Plan) -> Bool {
  before = copy saving.settled
  is_changed = next != before and saving.save(next)
  if is_changed { record(before) }
  preview.end()
  is_changed
}

fn record(before: Plan) {
  if @is_history_void {
    @history.clear()
    @outside_changes_before = saving.outside_changes
  }

  @history.record(before)
}

pub fn undo() { retrace(plan => @can_undo and @history.undo(edit plan)) }
pub fn redo() { retrace(plan => @can_redo and @history.redo(edit plan)) }

// `step` returns whether it moved the plan along the history.
fn retrace(step: fn(edit Plan) -> Bool) {
  var next = copy saving.settled
  if step(edit next) { _ = saving.save(next) }
  preview.end()
}
