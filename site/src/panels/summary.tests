import test_tabs { css }
import ../helpers { open_plan, verdict }
import ../rules/helpers as rules_helpers { observation, pass, plan_of }

with test_tabs

test "only a plan that gets everything home is shown as a success" {
  // The slow pass can carry 300 Mb, and the fast one all that the weather's partition holds.
  (slow, fast) = (pass(2, :madrid, 400, 430), pass(2, :madrid, 400, 430, rate: 100))
  (plan, words, color) = each(
    (plan_of([slow]), "No data yet", ""),
    (plan_of([slow, observation(1, :weather, 0, 30)]), "It all gets home", "good"),
    (plan_of([slow, observation(1, :weather, 0, 301, rate: 1)]), "1 Mb left aboard", ""),
    (plan_of([observation(1, :weather, 0, 30)]), "300 Mb left aboard", ""),
    (plan_of([slow, observation(1, :weather, 0, 301)]), "10 Mb lost", "bad"),
    (plan_of([fast, observation(1, :weather, 0, 301)]), "10 Mb lost", "bad"),
  )
  tab = open_plan(plan)
  expect verdict(tab) == words
  expect tab.count(css(".verdict.good")) == if color == "good" { 1 } else { 0 }
  expect tab.count(css(".verdict.bad")) == if color == "bad" { 1 } else { 0 }
}
