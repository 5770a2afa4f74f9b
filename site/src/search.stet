// Runs the search for a pass that saves the selected observation, and keeps the offers it finds.
import worker
import widgets/toasts
import ./editing
import ./rules/activity { Activity, Rate }
import ./rules/pass_search { Offer }
import ./rules/plan { Plan }
import ./rules/sky { Station }
import ./selection
import ./workspace

// It has no offers until the search is over.
type Search { plan: Plan, observation: Activity, rate: Rate, offers: Map<Station, Offer>? = none }

pub var rate: Rate = editing.usual_pass_rate
var latest: Search? = none

live is_current = @latest is some(it)
  and it.rate == @rate
  and it.observation == selection.activity
  and it.plan == workspace.plan

pub live offers = if @is_current { @latest?.offers } else { none }

pub fn set_rate(typed: Str) { @rate = editing.rate_or_refuse(typed) else return }

// It tries hundreds of forecasts, so a worker does that while the page goes on.
pub action start() {
  restart if running

  // The press that asks for this may have saved a field, and so ended the need.
  observation = selection.activity else return
  if not pass_search.is_needed(workspace.forecast, observation) { return }

  search = Search { plan: workspace.plan, observation, rate: @rate }
  @latest = search
  found = await worker.run(() => pass_search.offers(search.plan, search.observation, search.rate))
    else return toasts.show("The search couldn't start. Check your connection.", kind: :error)
  @latest = Search { ..search, offers: found }
  Window.scroll_into_view("offers")
}

// A search is forgotten for good, so undoing a change doesn't bring its offers back.
task withdraw {
  run while @latest is not none and not @is_current

  start.stop()
  @latest = none
}

pub fn book(station: Station) {
  offer = copy (@offers?.get(station) else return)
  editing.add_pass(station, offer.span, @rate)

  // The button that had the focus has gone.
  if selection.activity is some(observation) { selection.focus_bar(observation.id) }
}
