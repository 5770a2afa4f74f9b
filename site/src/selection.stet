// The activity that's selected, and the side panel that's showing.
import ./preview
import ./rules/activity { Activity }
import ./rules/costs { Cost }
import ./rules/forecast { Forecast }
import ./workspace

pub table Panel | label: Str {
  details       | "Details"
  recorder      | "Recorder"
  orbit         | "Orbit"
}

var selected_id: Int? = none
pub var panel = Panel.details

pub live activity = if @selected_id is some(id) { workspace.plan.activity(id) } else { none }

// The forecast if the selected pass were canceled, or restored if it's canceled now.
pub live alternative: Forecast? = if @activity is some(pass) and pass.is_pass() {
  costs.alternative(workspace.forecast, pass)
} else {
  none
}

pub live cost: Cost? = if @activity is some(pass) and @alternative is some(other) {
  costs.cost_of(pass, workspace.forecast, other)
} else {
  none
}

pub fn show_panel(chosen: Panel) {
  // A slider or a divider that goes with its panel will never be let go.
  if chosen != @panel { preview.end() }
  @panel = chosen
}

pub fn select(id: Int?) {
  @selected_id = id
  if id is not none { show_panel(:details) }
}

// Selects an activity from a list, and takes the person to its bar.
pub fn point_out(id: Int) {
  select(id)
  focus_bar(id)
}

pub fn focus_bar(id: Int) { Window.focus(bar_id(id)) }

// The id of the element that draws an activity.
pub fn bar_id(id: Int) -> HtmlName { "bar-{id}" }

pub fn is_selected(candidate: Activity) -> Bool { @selected_id == candidate.id }
