// The plan that's being worked on, which is saved at each change, and what's selected in it.
import storage
import extra/undo
import widgets/toasts
import ./rules/activity { Activity }
import ./rules/events
import ./rules/forecast { Forecast }
import ./rules/outcome { Cost }
import ./rules/plan { Plan }
import ./scenarios { Scenario }
import ./unread_save

pub table Panel | label: Str {
  details       | "Details"
  recorder      | "Recorder"
  orbit         | "Orbit"
}

const save_key = "plan"

live saved = storage.slot(
  save_key,
  Scenario.busy.plan(),
  from_text: Plan.from_json,
  on.outside_change: note_outside_change(),
)

var history = undo.History<Plan>.new()

// How many times this tab has heard that another changed the plan.
pub var outside_changes = 0

// While something is being dragged, this is the plan as it would be if that were let go.
var draft: Plan? = none

// This rises whenever a drag's preview is kept, dropped or overtaken by another change.
pub var previews_ended = 0

var selected_id: Int? = none
pub var panel = Panel.details

pub live settled = @saved.value
pub live plan = @draft else @settled
pub live forecast = Forecast(@plan)
pub live overflows = events.overflows(@forecast)
pub live selected = if @selected_id is some(id) { @plan.activity(id) } else { none }
pub live can_undo = @history.can_undo()
pub live can_redo = @history.can_redo()
pub live is_unreadable = @saved.is_unreadable
pub live is_untouched = @saved.found is none

// The forecast if the selected pass were canceled, or restored if it's canceled now.
pub live alternative: Forecast? = if @selected is some(pass) and pass.is_pass() {
  outcome.alternative(@forecast, pass)
} else {
  none
}

pub live selected_cost: Cost? = if @selected is some(pass) and @alternative is some(other) {
  outcome.cost_of(pass, @forecast, other)
} else {
  none
}

pub fn show_panel(chosen: Panel) {
  // A slider or a divider that goes with its panel will never be let go.
  if chosen != @panel { drop_preview() }
  @panel = chosen
}

pub fn select(id: Int?) {
  @selected_id = id
  if id is not none { show_panel(:details) }
}

// Selects an activity from a list, and takes the person to its bar.
pub fn point_out(id: Int) {
  select(id)
  Window.focus("bar-{id}")
}

pub fn is_selected(activity: Activity) -> Bool { @selected_id == activity.id }

// Makes `next` the plan, as one step for Undo. Returns whether there was such a step.
fn commit(next: Plan) -> Bool {
  before = copy @settled
  is_changed = next != before and save(next)
  if is_changed { @history.record(before) }
  drop_preview()
  is_changed
}

// Puts a whole new plan in place of this one. Returns whether that changed it.
pub fn replace_plan(next: Plan) -> Bool {
  select(none)
  is_changed = commit(next)
  if is_changed { toasts.show("Undo brings back the plan that you had.") }
  is_changed
}

pub fn change(make_change: fn(edit Plan)) {
  preview(make_change)
  keep_preview()
}

// Shows a change to the settled plan without saving it, in place of any earlier preview.
pub fn preview(make_change: fn(edit Plan)) {
  var next = copy @settled
  make_change(edit next)
  @draft = next
}

pub fn keep_preview() { _ = commit(@plan) }

pub fn drop_preview() {
  @draft = none
  @previews_ended += 1
}

pub fn step_back() {
  var next = copy @settled
  if @history.undo(edit next) { _ = save(next) }
  drop_preview()
}

pub fn step_forward() {
  var next = copy @settled
  if @history.redo(edit next) { _ = save(next) }
  drop_preview()
}

// A tab that was frozen may have missed another's save. Returns false if so, and then shows that
// tab's plan in place of erasing it.
fn save(next: Plan) -> Bool {
  if @saved.is_unreadable { unread_save.erase_superseded() }
  shown = copy @settled
  is_saved = @saved.change(newest => {
    if newest != shown { return false }
    newest = copy next
    true
  })

  if not is_saved { report_outside_change() }
  is_saved
}

pub fn report_outside_change() {
  toasts.show("Another tab has changed the plan, so your change wasn't made.", kind: :warning)
}

// Returns what's saved in the plan's place, if that can't be read. It looks afresh, in case this
// tab has missed another's save.
pub fn unreadable_text() -> Text? {
  text = try Storage.get(:local, save_key)
  if Plan.from_json(text) is none { text } else { none }
}

// The plan on show is saved in that text's place, unless it's only the sample standing in.
pub fn erase_unreadable_text() {
  shown = copy @saved.found
  if @saved.is_unreadable and unreadable_text() is not none {
    _ = Storage.set(:local, save_key, none)
    if shown is some(own) { @saved.set(own) }
  }

  @saved.read_again()
}

// Another tab has changed the plan, and Undo mustn't erase its work.
fn note_outside_change() {
  @outside_changes += 1
  @history.clear()
  drop_preview()
}
