import test_tabs { css, open_tab }
import ../helpers { bar, column, drawn_spans, headline, in_lane, open_plan, select, verdict }
import ../rules/helpers as rules_helpers { observation, pass, plan_of }

with test_tabs

test "canceling a pass costs what the page said it would" {
  // Without pass 2, Olympus Mons's 6,000 Mb stay aboard and push out as much newer data. The
  // backlog also makes the radar wait, which costs it 522 Mb a day later.
  tab = open_tab("/")
  tab.click(bar("Pass 2"))
  expect headline(tab) == "6,522 Mb lost"
  expect tab.texts(css("#setbacks li > *"))[..4]
    == ["Valles Marineris", "4,000 Mb lost", "Gale crater", "2,000 Mb lost"]

  tab.click("Cancel this pass")
  expect verdict(tab) == "10,349 Mb lost"
  expect tab.is_visible("Canceling it has cost")
  expect headline(tab) == "6,522 Mb lost"

  tab.click("Restore this pass")
  expect verdict(tab) == "3,827 Mb lost"
}

test "the charts show where a partition would overflow without the selected pass" {
  tab = open_tab("/")
  tab.click(bar("Pass 2"))
  expect drawn_spans(tab, in_lane("Camera", ".threat")) == [(1480, 1530), (1800, 1900)]
  expect (tab.attribute(in_lane("Camera", ".what-if"), "points") else "").contains(
    " 810,6000 1380,6000 1480,10000 "
  )
  tab.click("Close details")
  expect tab.count(css(".what-if, .threat")) == 0
}

test "without the last pass, three observations never leave" {
  // Two blackouts leave 176 of its 270 minutes.
  tab = open_tab("/")
  tab.click(bar("Pass 6"))
  expect tab.texts(css("#reception")) == ["It receives 10,500 of a possible 14,080 Mb."]
  expect headline(tab) == "10,500 Mb left aboard"
  expect tab.texts(css("#setbacks button")) == ["Hellas dunes", "Syrtis Major", "Korolev ice"]
}

test "a pass that faces away from Mars is worth nothing" {
  tab = open_tab("/")
  tab.click(bar("Pass 6"))
  tab.type("Station", "Madrid")
  expect tab.has_text(css("#reception"), "It receives nothing.")
  expect tab.texts(css("#inspector .headline")) == ["Nothing"]
}

test "a pass that another could stand in for costs only a delay, and the spare costs nothing" {
  tab = open_plan(plan_of([
    observation(1, :radar, 0, 10),
    pass(2, :madrid, 130, 150),
    pass(3, :madrid, 400, 420),
  ]))
  tab.click("Pass costs")
  expect column(tab, "Receives") == ["100 Mb", "0 Mb"]
  expect column(tab, "Cost of canceling") == ["Only delays", "Nothing"]
  expect column(tab, "Longest delay if canceled") == ["4 h 30 min", "–"]

  select(tab, "Pass 3")
  expect tab.texts(css("#reception")) == ["It receives 0 of a possible 200 Mb."]

  select(tab, "Pass 2")
  expect tab.texts(css("#setbacks li > *")) == ["Target 1", "4 h 30 min later"]
  expect tab.texts(css("#inspector .headline > *"))
    == ["Only delays", "The dashed lines show the recorder without it."]

  tab.click("Cancel this pass")
  expect tab.texts(css("#inspector .headline > *"))
    == ["Only delays", "The dashed lines show the recorder with it."]
  expect tab.count(css("#reception")) == 0
  expect tab.attribute(in_lane("Radar", ".what-if"), "points") == "0,0 10,100 120,100 130,0 4320,0"
}
