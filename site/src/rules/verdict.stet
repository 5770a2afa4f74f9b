// Whether a plan is a success.
import ./activity { Activity }
import ./forecast {
  Forecast, arrives_when_it_is_home, every_megabit_is_accounted_for, nothing_ends_in_flight,
  the_totals_account_for_everything, totals_add_up,
}
import ./ledger { Place }
import ./timing { plan_minutes }

pub type Verdict = lost(Int) | left_aboard(Int) | all_home | no_data

// A loss can't be mended, so it comes before data that's left aboard.
pub fn Verdict.of(forecast: Forecast) -> Verdict {
  spec ending = forecast.total(plan_minutes)
  claim never panics
  claim match result {
    :lost(amount) => amount == ending.lost > 0
    :left_aboard(amount) => amount == ending.stored > 0 and ending.lost == 0
    :all_home => ending.delivered == ending.recorded() > 0
    :no_data => ending.recorded() == 0
  }

  // A plan is never called a success while any of its observations is missing anything.
  claim if result == :all_home {
    every it in forecast.plan.activities {
      it.lane is :station(_) or it.is_canceled or is_home(it, forecast)
    }
  }

  total = forecast.total(plan_minutes)
  proof nothing_ends_in_flight(forecast)
  proof the_totals_account_for_everything(forecast, plan_minutes)
  if total.lost > 0 { return :lost(total.lost) }
  if total.stored > 0 { return :left_aboard(total.stored) }
  prove every it in forecast.plan.activities {
    it.lane is :station(_) or it.is_canceled or is_home(it, forecast)
  } by {
    nothing_is_missing(forecast, it)
  }

  if total.delivered > 0 { :all_home } else { :no_data }
}

spec fn is_home(observation: Activity, forecast: Forecast) -> Bool {
  forecast.arrival(observation) is not none
    and forecast.ledger(observation, plan_minutes).delivered
      == observation.rate * observation.span.minutes()
}

proof fn nothing_is_missing(forecast: Forecast, activity: Activity) {
  require forecast.plan.activities.has(activity)
  require forecast.total(plan_minutes).lost == 0 and forecast.total(plan_minutes).stored == 0
  claim activity.lane is :station(_) or activity.is_canceled or is_home(activity, forecast)

  if activity.lane is :instrument(_) {
    totals_add_up(forecast, :lost, plan_minutes)
    totals_add_up(forecast, :stored, plan_minutes)
    prove every it in forecast.plan.activities {
      forecast.ledger(it, plan_minutes).lost >= 0 and forecast.ledger(it, plan_minutes).stored >= 0
    }

    // Amounts that can't be negative add up to 0, so each of them is 0.
    prove Place.lost.amount_in(forecast.ledger(activity, plan_minutes)) == 0
    prove Place.stored.amount_in(forecast.ledger(activity, plan_minutes)) == 0
    nothing_ends_in_flight(forecast)
    every_megabit_is_accounted_for(forecast, activity, plan_minutes)

    // So all of it was delivered, and it has an arrival time.
    arrives_when_it_is_home(forecast, activity, plan_minutes)
  }
}
