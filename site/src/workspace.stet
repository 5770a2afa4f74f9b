// The plan that's being worked on, which is saved at each change.
import extra/undo
import ./rules/events
import ./rules/forecast { Forecast }
import ./rules/plan { Plan }
import ./saving

var history = undo.History<Plan>.new()

// Undo mustn't erase another tab's work, so the history is void once there's any since it began.
var outside_changes_before = 0
live is_history_void = @outside_changes_before != saving.outside_changes

// While something is being dragged, this is the plan as it would be if that were let go.
var draft: Plan? = none

// This rises whenever a drag's preview is kept, dropped or overtaken by another change.
pub var previews_ended = 0

pub live plan = @draft else saving.settled
pub live forecast = Forecast(@plan)
pub live overflows = events.overflows(@forecast)
pub live can_undo = not @is_history_void and @history.can_undo()
pub live can_redo = not @is_history_void and @history.can_redo()

// Makes `next` the plan, as one step for Undo. Returns whether there was such a step.
pub fn commit(next: Plan) -> Bool {
  before = copy saving.settled
  is_changed = next != before and saving.save(next)
  if is_changed { record(before) }
  drop_preview()
  is_changed
}

fn record(before: Plan) {
  if @is_history_void {
    @history.clear()
    @outside_changes_before = saving.outside_changes
  }

  @history.record(before)
}

pub fn change(make_change: fn(edit Plan)) {
  preview(make_change)
  keep_preview()
}

// Shows a change to the settled plan without saving it, in place of any earlier preview.
pub fn preview(make_change: fn(edit Plan)) {
  var next = copy saving.settled
  make_change(edit next)
  @draft = next
}

pub fn keep_preview() { _ = commit(@plan) }

pub fn drop_preview() {
  @draft = none
  @previews_ended += 1
}

// A preview is of the plan as it was, so another tab's change overtakes it.
task drop_when_overtaken {
  restart on saving.outside_changes

  drop_preview()
}

pub fn step_back() {
  var next = copy saving.settled
  if @can_undo and @history.undo(edit next) { _ = saving.save(next) }
  drop_preview()
}

pub fn step_forward() {
  var next = copy saving.settled
  if @can_redo and @history.redo(edit next) { _ = saving.save(next) }
  drop_preview()
}
