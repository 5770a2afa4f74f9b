// What's proved about an offer, in a planner's terms.
part of pass_search

// A new pass may have these times.
spec fn is_allowed(plan: Plan, station: Station, span: Span) -> Bool {
  span.start < span.end
    and span.start % 10 == 0
    and span.end % 10 == 0
    and (every minute in span.start..span.end { station.sees_mars(minute) })
    and every it in plan.activities {
      it.lane != :station(station) or it.span.end <= span.start or span.end <= it.span.start
    }
}

// Whether `booked` is `plan` with this one pass added, under any name and id.
spec fn is_booking(booked: Plan, plan: Plan, station: Station, span: Span, rate: Int) -> Bool {
  booked.sky == plan.sky
    and booked.recorder == plan.recorder
    and booked.activities.last() is some(pass)
    and booked.activities == plan.activities + [pass]
    and pass.lane == :station(station)
    and pass.span == span
    and pass.rate == rate
    and not pass.is_canceled
}

spec fn is_home_in_time(forecast: Forecast, observation: Activity) -> Bool {
  match observation.needed_by {
    some(deadline) => is_home_by(forecast, observation, deadline)
    none => is_home_by(forecast, observation, plan_minutes)
  }
}

spec fn would_do(
  plan: Plan,
  observation: Activity,
  station: Station,
  span: Span,
  rate: Int,
) -> Bool {
  is_allowed(plan, station, span) and any booked: Forecast {
    is_booking(booked.plan, plan, station, span, rate) and is_home_in_time(booked, observation)
  }
}

// There's an offer, and it's shorter than `other`, or as short and no later.
spec fn is_as_good(offered: Span?, other: Span) -> Bool {
  offered is some(span)
    and (span.minutes() < other.minutes()
      or (span.minutes() == other.minutes() and span.start <= other.start))
}

// A pass is looked for just when an observation loses data, leaves some aboard or is late.
pub proof fn needed_when_in_trouble(forecast: Forecast, observation: Activity) {
  require forecast.plan.activities.has(observation) and observation.lane is :instrument(_)

  spec ending = forecast.ledger(observation, plan_minutes)
  claim is_needed(forecast, observation)
    == (ending.lost > 0 or ending.stored > 0 or standing(forecast, observation) is some(:late(_)))

  every_megabit_is_accounted_for(forecast, observation, plan_minutes)
  nothing_ends_in_flight(forecast)
  if not observation.is_canceled { met_means_landed(forecast, observation) }
}

// Booking an offer gets all of the observation home in time, and gives the verdict that it said.
pub proof fn an_offer_is_kept(
  forecast: Forecast,
  observation: Activity,
  station: Station,
  rate: Rate,
  offered: Offer,
  booked: Forecast,
) {
  require rate > 0 and forecast.plan.activities.has(observation) and not observation.is_pass()
  require offer(forecast, observation, station, rate) returns _
  require offer(forecast, observation, station, rate) == offered
  require is_booking(booked.plan, forecast.plan, station, offered.span, rate)
  claim is_home_in_time(booked, observation) and Verdict.of(booked) == offered.verdict

  // The search tried the same pass under another name, which has the same link.
  prove every tried: Forecast {
    if is_booking(tried.plan, forecast.plan, station, offered.span, rate) {
      tried.histories == booked.histories
    }
  } by {
    if is_booking(tried.plan, forecast.plan, station, offered.span, rate) {
      shorter_is_slower(tried, booked, forecast.plan, station, offered.span, offered.span, rate)
      shorter_is_slower(booked, tried, forecast.plan, station, offered.span, offered.span, rate)
      same_link_same_histories(tried, booked)
    }
  }
}

// No new pass makes any observation lose more, or miss a deadline that it met.
pub proof fn booking_does_no_harm(
  forecast: Forecast,
  booked: Forecast,
  station: Station,
  span: Span,
  rate: Rate,
  bystander: Activity,
) {
  require is_booking(booked.plan, forecast.plan, station, span, rate)
  require forecast.plan.activities.has(bystander)
  claim booked.ledger(bystander, plan_minutes).lost <= forecast.ledger(bystander, plan_minutes).lost
  claim if standing(forecast, bystander) is some(:met(_)) {
    standing(booked, bystander) is some(:met(_))
  }

  booking_speeds_the_link(forecast, booked, station, span, rate)
  slower_link_never_helps(booked, forecast, bystander, plan_minutes)
  if bystander.needed_by is some(deadline) and not bystander.is_canceled {
    // In both plans "met" means that all has landed, and what had landed still has.
    met_means_landed(forecast, bystander)
    met_means_landed(booked, bystander)
    stays_home(booked, forecast, bystander, deadline)
  }
}

// If a pass doesn't get the observation home in time, then no part of it does.
proof fn no_part_would_do(
  tried: Forecast,
  plan: Plan,
  observation: Activity,
  station: Station,
  whole: Span,
  piece: Span,
  rate: Rate,
) {
  require plan.activities.has(observation) and observation.lane is :instrument(_)
  require is_booking(tried.plan, plan, station, whole, rate)
    and not is_home_in_time(tried, observation)
  require whole.start <= piece.start and piece.end <= whole.end
  claim not would_do(plan, observation, station, piece, rate)

  prove every booked: Forecast {
    if is_booking(booked.plan, plan, station, piece, rate) {
      not is_home_in_time(booked, observation)
    }
  } by {
    if is_booking(booked.plan, plan, station, piece, rate) {
      shorter_is_slower(booked, tried, plan, station, piece, whole, rate)
      stays_home(tried, booked, observation, observation.needed_by else plan_minutes)
    }
  }
}

proof fn stays_home(better: Forecast, worse: Forecast, observation: Activity, now: Minute) {
  require has_slower_link(worse, better)
  require better.plan.activities.has(observation) and observation.lane is :instrument(_)
  claim if is_home_by(worse, observation, now) { is_home_by(better, observation, now) }

  slower_link_never_helps(better, worse, observation, now)

  // No less is delivered, and there can't be more than was recorded.
  every_megabit_is_accounted_for(better, observation, plan_minutes)
  arrives_when_it_is_home(better, observation, now)
}

proof fn booking_speeds_the_link(
  forecast: Forecast,
  booked: Forecast,
  station: Station,
  span: Span,
  rate: Rate,
) {
  require is_booking(booked.plan, forecast.plan, station, span, rate)
  claim has_slower_link(forecast, booked)
}

proof fn shorter_is_slower(
  worse: Forecast,
  better: Forecast,
  plan: Plan,
  station: Station,
  piece: Span,
  whole: Span,
  rate: Rate,
) {
  require is_booking(worse.plan, plan, station, piece, rate)
  require is_booking(better.plan, plan, station, whole, rate)
  require whole.start <= piece.start and piece.end <= whole.end
  claim has_slower_link(worse, better)
}
