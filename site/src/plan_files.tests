import json
import test_tabs { BrowserTab, css, open_tab }
import ./helpers { bar, open_file, open_plan, saved_plan, start_from, store_plan }
import ./rules/activity { Activity }
import ./rules/helpers as rules_helpers { observation, plan_of }
import ./scenarios { Scenario }

with test_tabs

const question = "Replace this plan?"

fn cancel_pass_1(tab: BrowserTab) {
  tab.click(bar("Pass 1"))
  tab.click("Cancel this pass")
}

fn without_pass_1() -> Plan {
  var plan = Scenario.busy.plan()
  plan.set_canceled(19, true)
  plan
}

test "an edited plan can be kept, or downloaded before it's replaced" {
  tab = open_tab("/")
  start_from(tab, :blank)
  expect not tab.is_visible(question) and tab.count(css(".bar")) == 0
  tab.click("Undo")
  cancel_pass_1(tab)
  start_from(tab, :blank)
  expect tab.is_visible(question)
  tab.click("Keep this plan")
  tab.reload()
  expect tab.texts(css(".canceled + .name")) == ["Pass 1"]

  start_from(tab, :blank)
  tab.click("Download and replace")
  expect tab.downloads().map(it => json.try_decode<Plan>(it.text())) == [without_pass_1()]
  expect tab.count(css(".bar")) == 0
  tab.click("Undo")
  expect tab.texts(css(".canceled + .name")) == ["Pass 1"] and tab.is_disabled("Undo")

  open_file(tab, `{}`)
  expect tab.is_visible("That file isn't a valid plan.") and not tab.is_visible(question)
}

// Each differs from a starting plan in just one part.
fn own_plans() -> List<Plan> {
  var plans = List.filled(4, Scenario.blank.plan())
  plans[0].sky.blackout += 1
  plans[1].recorder.move_boundary(0, 250)
  plans[2].recorder.reorder(0, 1)
  expect plans[3].put(observation(1, :radar, 0, 10))
  plans + [without_pass_1()]
}

fn bring_in(tab: BrowserTab, scenario: Scenario, is_file: Bool) {
  if is_file { open_file(tab, json.encode(scenario.plan())) } else { start_from(tab, scenario) }
}

type Reply = keep | escape | reload | replace | download

test "a plan of my own stays saved until I say to replace it, which is one step to undo" {
  set_time_limit(120s)
  (is_file, reply) = (each(false, true), Reply.all[each(0..Reply.all.size)])
  tab = open_tab("/")
  for at, own in own_plans() {
    incoming = Scenario.all[at % Scenario.all.size]
    store_plan(tab, own)
    bring_in(tab, incoming, is_file)
    expect saved_plan(tab) == own and tab.is_visible(question)

    match reply {
      :keep => tab.click("Keep this plan")
      :escape => tab.press("escape")
      :reload => tab.reload()
      :replace => tab.click("Replace")
      :download => tab.click("Download and replace")
    }

    expect not tab.is_visible(question)
    if reply is :replace | :download {
      expect saved_plan(tab) == incoming.plan()
      tab.click("Undo")
    }

    expect saved_plan(tab) == own and tab.is_disabled("Undo")
  }

  downloaded = tab.downloads().map(it => json.decode<Plan>(it.text()))
  expect downloaded == if reply == :download { own_plans() } else { [] }
}

test "nothing is asked about a starting plan, or one that's opened over itself" {
  set_time_limit(120s)
  tab = open_tab("/")
  for present in Scenario.all {
    for is_file in [false, true] {
      store_plan(tab, present.plan())
      incoming = if present == :blank { Scenario.far } else { Scenario.blank }
      bring_in(tab, incoming, is_file)
      expect saved_plan(tab) == incoming.plan() and not tab.is_visible(question)
    }
  }

  store_plan(tab, without_pass_1())
  open_file(tab, json.encode(without_pass_1()))
  expect not tab.is_visible(question) and tab.is_disabled("Undo")
}

test "a yes doesn't replace what another tab has saved since the question, heard or not" {
  set_time_limit(120s)
  (reply, is_heard) = (each("Replace", "Download and replace"), each(true, false))
  [ours, theirs, ..] = own_plans() else panic("there are five")
  tab = open_plan(ours)
  bring_in(tab, :far, each(false, true))
  store_plan(tab, theirs, is_heard: is_heard)
  tab.click(reply)
  expect saved_plan(tab) == theirs and tab.downloads().is_empty() and tab.is_disabled("Undo")
  expect tab.is_visible("Another tab has changed the plan, so your change wasn't made.")
  expect not tab.is_visible(question)
}

test "another tab's change counts even if it has been undone" {
  (first, second) = (open_plan(own_plans()[3]), open_tab("/"))
  start_from(first, :far)
  for key in ["right", "ctrl+z"] { second.press_in(bar("Target 1"), key) }
  first.click("Replace")
  expect saved_plan(first) == own_plans()[3]
}

test "two tabs that are both asked can't both replace the plan" {
  (first, second) = (open_plan(own_plans()[0]), open_tab("/"))
  start_from(first, :far)
  start_from(second, :blank)
  for tab in [first, second] { tab.click("Replace") }
  expect saved_plan(second) == Scenario.far.plan()

  // The refused tab is free to ask again.
  start_from(second, :blank)
  expect saved_plan(first) == Scenario.blank.plan()
}

test "a blank name in a save is read as Unnamed, so the same file is the same plan" {
  plan = plan_of([Activity { ..observation(1, :radar, 0, 10), name: each("", "\t\u{a0}\u{200b}") }])
  tab = open_plan(plan)
  expect tab.texts(css("tbody button")) == ["Unnamed"] and tab.count(css(".alert")) == 0
  open_file(tab, json.encode(plan))
  expect not tab.is_visible(question) and tab.is_disabled("Undo")

  tab.press_in(bar("Unnamed"), "right")
  expect saved_plan(tab).activities
    == [Activity { ..observation(1, :radar, 10, 20), name: "Unnamed" }]
}

test "a downloaded plan can be opened again" {
  tab = open_tab("/")
  start_from(tab, :far)
  tab.click("Download this plan")
  tab.click("Undo")
  expect tab.is_visible("14 min to Earth")

  open_file(tab, tab.downloads()[0].text())
  expect tab.is_visible("22 min to Earth") and tab.is_visible("Up to 40 Mb/min")
}

test "a file that isn't a plan changes nothing" {
  tab = open_tab("/")
  open_file(tab, "[1, 2]")
  expect tab.is_visible("That file isn't a valid plan.") and tab.is_disabled("Undo")
}

test "a plan that breaks a rule is refused, whether it's opened or was saved" {
  (good, bad) = each(
    (`"start":660`, `"start":179`),  // Olympus Mons would overlap Jezero delta by a minute.
    (`"capacity":3000`, `"capacity":2999`),
    (`"instrument":"radar","capacity"`, `"instrument":"camera","capacity"`),
  )
  text = json.encode(Scenario.far.plan())
  expect text.contains(good)
  broken = text.replace(good, bad)

  tab = open_tab("/")
  open_file(tab, broken)
  expect tab.is_visible("That file isn't a valid plan.") and tab.is_visible("14 min to Earth")

  tab.store(:local, "plan", broken)
  tab.reload()
  expect tab.is_visible("Your saved plan couldn't be read, so this is the sample.")
  expect tab.is_visible("14 min to Earth")
}
