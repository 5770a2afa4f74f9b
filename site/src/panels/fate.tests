import test_tabs { css }
import ../helpers { column, open_plan, select, verdict }
import ../rules/helpers as rules_helpers { observation, pass, plan_of }

with test_tabs

test "each way that an observation can end is explained, and has its row in the table" {
  // The weather's partition holds 3,000 Mb, and is full from minute 30. The only pass sends 1,000
  // Mb between minutes 390 and 400.
  var plan = plan_of([
    observation(1, :weather, 0, 10, rate: 100),
    observation(2, :weather, 10, 40, rate: 100),
    observation(3, :weather, 50, 60),
    observation(4, :weather, 70, 80),
    pass(5, :madrid, 400, 410, rate: 100),
  ])
  plan.set_canceled(4, true)
  tab = open_plan(plan)

  endings = [
    ("Day 1 06:50", "All of it is home 6 h 50 min after recording starts."),
    ("After day 3", "It needs more time on a pass before the plan ends."),
    ("Never", "Its partition has no room for any of it."),
    ("Canceled", "It records nothing."),
  ]
  for at, (headline, reason) in endings {
    select(tab, "Target {at + 1}")
    expect tab.texts(css("#inspector .headline > *")) == [headline, reason]
  }

  expect column(tab, "Recorded") == ["1,000 Mb", "3,000 Mb", "100 Mb", "0 Mb"]
  expect column(tab, "Lost") == ["0 Mb", "1,000 Mb", "100 Mb", "0 Mb"]
  expect column(tab, "Left aboard") == ["0 Mb", "2,000 Mb", "0 Mb", "0 Mb"]
  expect column(tab, "Reaches Earth") == endings.map(it => Text(it.0))
}

test "a canceled observation is drawn as such, and can be restored" {
  tab = open_plan(plan_of([observation(1, :radar, 0, 10), observation(2, :radar, 20, 50)]))
  select(tab, "Target 2")
  tab.click("Cancel this observation")
  expect tab.name_of(css(".bar.canceled")) == "Target 2, Day 1 00:20 to 00:50"
  expect verdict(tab) == "100 Mb left aboard"

  tab.click("Restore this observation")
  expect tab.count(css(".bar.canceled")) == 0
  expect verdict(tab) == "400 Mb left aboard"
}
