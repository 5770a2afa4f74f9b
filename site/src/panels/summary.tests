import test_tabs { css, open_tab }
import ../helpers { open_plan, verdict }
import ../rules/helpers as rules_helpers { observation, pass, plan_of }

with test_tabs

test "only a plan that gets everything home is shown as a success" {
  // The slow pass can carry 300 Mb, and the fast one all that the weather's partition holds.
  (slow, fast) = (pass(2, :madrid, 400, 430), pass(2, :madrid, 400, 430, rate: 100))
  (plan, words, color) = each(
    (plan_of([slow]), "No data yet", ""),
    (plan_of([slow, observation(1, :weather, 0, 30)]), "It all gets home", "good"),
    (plan_of([slow, observation(1, :weather, 0, 301, rate: 1)]), "1 Mb left aboard", ""),
    (plan_of([observation(1, :weather, 0, 30)]), "300 Mb left aboard", ""),
    (plan_of([slow, observation(1, :weather, 0, 301)]), "10 Mb lost", "bad"),
    (plan_of([fast, observation(1, :weather, 0, 301)]), "10 Mb lost", "bad"),
  )
  tab = open_plan(plan)
  expect verdict(tab) == words
  expect tab.count(css(".verdict.good")) == if color == "good" { 1 } else { 0 }
  expect tab.count(css(".verdict.bad")) == if color == "bad" { 1 } else { 0 }
}

test "the summary accounts for the whole plan, and leads to each overflow" {
  // The four instruments record 33,600, 15,600, 11,700 and 6,660 Mb.
  tab = open_tab("/")
  expect tab.texts(css("#summary .verdict > *")) == ["3,827 Mb lost", "67,560 Mb recorded"]
  expect tab.texts(css("#summary dd")) == ["63,733 Mb", "0 Mb", "0 Mb", "3,827 Mb"]
  expect tab.texts(css("#overflows small")) == ["Day 2 03:48 to 04:30", "Day 2 07:40 to 09:00"]
  expect tab.texts(css("#overflows .bad")) == ["627 Mb", "3,200 Mb"]

  tab.click(css("#overflows button", text: "Valles Marineris"))
  expect tab.texts(css("#inspector dd")) == ["4,000 Mb", "0 Mb", "0 Mb", "3,200 Mb"]
  expect tab.texts(css("#inspector .headline > *"))
    == ["Day 2 13:27", "What isn't lost is home 7 h 27 min after recording starts."]
}
