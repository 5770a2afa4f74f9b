import json
import test_tabs { BrowserTab, css, open_tab, wait }
import ./helpers {
  bar, drawn_spans, enter, in_lane, open_activities, saved_text, select, set_deadline, set_low_sky,
  start_from, times_of, verdict,
}
import ./rules/helpers as rules_helpers { needed_by, observation, pass }
import ./scenarios { Scenario }

with test_tabs

const no_offer = "No single pass will do"
const rate_field = "New pass's Mb/min"

// Searches, and returns Madrid's, Goldstone's and Canberra's answers.
fn find(tab: BrowserTab) -> List<Text> {
  tab.click("Find a pass")
  wait(100ms)
  expect tab.texts(css("#offers b")) == ["Madrid", "Goldstone", "Canberra"]
  [1, 2, 3].map(line => tab.texts(css("#offers li:nth-child({line}) :is(p, span)")).join(": "))
}

fn shows_a_search(tab: BrowserTab) -> Bool {
  tab.count(css("#offers, .offer")) > 0 or tab.is_visible("Searching…")
}

test "each station answers for Valles Marineris, and searching changes nothing" {
  set_time_limit(120s)
  tab = open_tab("/")
  select(tab, "Valles Marineris")
  expect tab.value(rate_field) == "40"
  expect find(tab)
    == ["Day 2 01:00 to 02:40: 627 Mb lost", no_offer, "Day 1 23:10 to Day 2 01:40: 627 Mb lost"]
  expect drawn_spans(tab, in_lane("Madrid", ".offer")) == [(1500, 1600)]
  expect drawn_spans(tab, in_lane("Canberra", ".offer")) == [(1390, 1540)]
  expect tab.count(in_lane("Goldstone", ".offer")) == 0
  expect verdict(tab) == "3,827 Mb lost" and tab.is_disabled("Undo")
  expect tab.stored_keys(:local).is_empty()

  enter(tab, rate_field, "80")
  expect not shows_a_search(tab)
  expect find(tab)
    == ["Day 2 01:00 to 01:50: 627 Mb lost", no_offer, "Day 2 00:50 to 01:40: 627 Mb lost"]
  tab.click("Book it at Canberra")
  tab.click(bar("Pass 7", lane: "Canberra"))
  expect times_of(tab, "Pass 7") == "Day 2 00:50 to 01:40" and tab.value("Mb/min") == "80"
}

test "two bookings get the whole sample home, and two Undos bring it back" {
  set_time_limit(120s)
  tab = open_tab("/")
  select(tab, "Valles Marineris")
  _ = find(tab)
  tab.click("Book it at Madrid")
  expect times_of(tab, "Pass 7", lane: "Madrid") == "Day 2 01:00 to 02:40"
  expect tab.value("Name") == "Valles Marineris" and tab.is_focused(bar("Valles Marineris"))
  expect tab.texts(css("#inspector .headline > *"))
    == ["Day 2 13:17", "All of it is home 7 h 17 min after recording starts."]
  expect not tab.is_visible("Find a pass") and not shows_a_search(tab)

  select(tab, "Utopia ice")
  for station in Station.all {
    expect find(tab) == ["01:10 to 01:30", "10:40 to 11:10", "01:10 to 01:30"].map(
      times => "Day 1 {times}: It all gets home"
    )
    tab.click("Book it at {station.label}")
    expect verdict(tab) == "It all gets home"
    tab.click("Undo")
  }

  tab.click("Undo")
  expect saved_text(tab) == json.encode(Scenario.busy.plan()) and tab.is_disabled("Undo")
}

test "with Mars at its farthest, only Madrid can save Valles Marineris" {
  set_time_limit(120s)
  tab = open_tab("/")
  start_from(tab, :far)
  select(tab, "Valles Marineris")
  expect find(tab) == ["Day 2 01:00 to 05:30: 14,160 Mb lost", no_offer, no_offer]
}

test "a rate that Book it saves withdraws the offers, and lasts until a reload" {
  set_time_limit(120s)
  tab = open_tab("/")
  select(tab, "Valles Marineris")
  _ = find(tab)
  tab.type(rate_field, "80")
  tab.click("Book it at Madrid")
  expect not shows_a_search(tab) and tab.count(css(".bar")) == 24

  select(tab, "Utopia ice")
  expect tab.value(rate_field) == "80"
  expect find(tab) == ["01:20 to 01:30", "08:30 to 08:50", "01:20 to 01:30"].map(
    times => "Day 1 {times}: 3,200 Mb lost"
  )

  tab.reload()
  select(tab, "Utopia ice")
  expect tab.value(rate_field) == "40"
}

test "an offer meets a deadline, and goes when another tab changes the plan" {
  set_time_limit(120s)
  (tab, other) = (open_tab("/"), open_tab("/"))
  set_deadline(tab, "North polar cap", 2, "00:00")
  answers: List<Text> = [
    no_offer,
    "Day 1 10:50 to 12:10: 3,200 Mb lost",
    "Day 1 15:00 to 16:20: 3,200 Mb lost",
  ]
  for station in ["Goldstone", "Canberra"] {
    expect find(tab) == answers
    tab.click("Book it at {station}")
    expect tab.texts(css("#standing b")) == ["2 h 3 min to spare"]
    tab.click("Undo")
  }

  expect find(tab) == answers
  other.press_in(bar("Pass 1"), "enter")
  other.click("Cancel this pass")
  expect not shows_a_search(tab) and tab.count(css(".bar")) == 24
}

fn open_camera(deadline: Int? = none) -> BrowserTab {
  tab = open_activities([
    Activity { ..observation(1, :camera, 0, 100, rate: 40), needed_by: deadline },
  ])
  select(tab, "Target 1")
  tab
}

test "data that's left aboard can be brought home just in time" {
  set_time_limit(120s)
  tab = open_camera(deadline: 115)
  expect tab.texts(css("#standing b")) == ["Missed"]
  expect find(tab) == [no_offer, no_offer, "Day 1 00:10 to 02:00: It all gets home"]
  tab.click("Book it at Canberra")
  expect tab.texts(css("#standing b")) == ["Just in time"]
    and tab.is_visible("Deadlines met: 1 of 1")
}

test "offers allow for a low sky, and moving its slider withdraws them" {
  set_time_limit(120s)
  tab = open_camera()
  set_low_sky(tab, 60)
  select(tab, "Target 1")
  expect find(tab) == ["03:50 to 05:30", "10:50 to 12:30", "17:50 to 19:30"].map(
    times => "Day 1 {times}: It all gets home"
  )
  tab.click("Orbit")
  expect shows_a_search(tab)
  for minutes in [61, 60] { set_low_sky(tab, minutes) }
  select(tab, "Target 1")
  expect tab.is_visible("Find a pass") and not shows_a_search(tab)
}

test "a low sky spoils the offer that began as Mars rose, and a later one takes its place" {
  set_time_limit(120s)
  tab = open_tab("/")
  select(tab, "Valles Marineris")
  _ = find(tab)
  tab.click("Book it at Madrid")
  expect verdict(tab) == "627 Mb lost"
  set_low_sky(tab, 60)
  expect verdict(tab) == "1,822 Mb lost"

  for _ in 0..2 { tab.click("Undo") }
  set_low_sky(tab, 60)
  select(tab, "Valles Marineris")
  expect find(tab) == ["Day 2 04:10 to 06:10: 627 Mb lost", no_offer, no_offer]
  tab.click("Book it at Madrid")
  expect verdict(tab) == "627 Mb lost"
}

test "only an observation that's in trouble has Find a pass" {
  set_time_limit(120s)
  tab = open_activities([
    needed_by(observation(1, :camera, 0, 100, rate: 40), 480),
    pass(2, :madrid, 240, 480, rate: 40),
    pass(3, :goldstone, 600, 840, rate: 40),
  ])
  select(tab, "Target 1")
  expect not tab.is_visible("Find a pass")
  enter(tab, "Start", "9:00")
  expect tab.texts(css("#standing > *")) == ["Needed by Day 1 08:00", "4 h 24 min late"]
  expect find(tab) == [no_offer, no_offer, no_offer]

  tab.click("Cancel this observation")
  expect not tab.is_visible("Find a pass")
  tab.click("Restore this observation")
  tab.click("Clear the deadline")
  expect not tab.is_visible("Find a pass") and not tab.has_text(css("body"), "Deadlines met")
}

test "the rate is from 1 to 500, and even the fastest can't reach behind Mars" {
  set_time_limit(120s)
  tab = open_activities([observation(1, :radar, 170, 200, rate: 500)])
  select(tab, "Target 1")
  for rate in ["1", "500"] {
    enter(tab, rate_field, rate)
    expect tab.value(rate_field) == rate and find(tab) == [no_offer, no_offer, no_offer]
  }

  for rate in ["0", "501", "fast"] {
    enter(tab, rate_field, rate)
    expect tab.is_visible("Write a whole number from 1 to 500.") and tab.value(rate_field) == "500"
    wait(10s)
  }
}

type Change = rate | selection | plan | other_tab

// Makes a change, and then takes it back.
fn change_and_restore(tab: BrowserTab, change: Change) {
  match change {
    :rate => for rate in ["41", "40"] { enter(tab, rate_field, rate) }
    :selection => for key in ["escape", "enter"] { tab.press_in(bar("Target 1"), key) }
    :plan => for key in ["right", "ctrl+z"] { tab.press_in(bar("Target 1"), key) }
    :other_tab => {
      saved = saved_text(tab)
      for text in [saved?.replace("Target", "Site"), saved] { tab.store(:local, "plan", text) }
    }
  }
}

test "any change ends a search and withdraws its offers, even if it's taken back" {
  set_time_limit(120s)
  change = Change.all[each(0..Change.all.size)]
  tab = open_camera()
  for is_over in [false, true] {
    tab.click("Find a pass")
    if is_over { wait(100ms) }
    expect tab.is_visible("Searching…") != is_over and shows_a_search(tab)
    change_and_restore(tab, change)
    expect tab.is_visible("Find a pass") and not shows_a_search(tab)
    wait(1s)
    expect not shows_a_search(tab)
  }
}

test "a look at another panel or the replay keeps the offers" {
  set_time_limit(120s)
  tab = open_camera()
  tab.click("Find a pass")
  tab.type("Playhead", "100")
  tab.click("Orbit")
  wait(100ms)
  expect tab.count(css(".offer")) == 3
  select(tab, "Target 1")
  expect tab.count(css("#offers button")) == 3
}

test "a tab that missed another's save books nothing" {
  set_time_limit(120s)
  tab = open_camera()
  _ = find(tab)
  theirs = saved_text(tab)?.replace(`"rate":40`, `"rate":50`)
  tab.store(:local, "plan", theirs, is_heard: false)
  tab.click("Book it at Madrid")
  expect saved_text(tab) == theirs and not shows_a_search(tab)
  expect tab.is_visible("Another tab has changed the plan, so your change wasn't made.")
}
