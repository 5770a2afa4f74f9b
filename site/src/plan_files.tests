import test_tabs { BrowserTab, css, open_tab }
import ./helpers { open_file }
import ./scenarios { Scenario }

with test_tabs

const question = "Replace this plan?"

fn choose(tab: BrowserTab, scenario: Scenario) {
  tab.click("Start from")
  tab.click(scenario.label)
}

fn cancel_pass_1(tab: BrowserTab) {
  tab.click(css("#bar-19"))
  tab.click("Cancel this pass")
}

fn without_pass_1() -> Plan {
  var plan = Scenario.busy.plan()
  plan.set_canceled(19, true)
  plan
}

test "an edited plan can be kept, or downloaded before it's replaced" {
  tab = open_tab("/")
  choose(tab, :blank)
  expect not tab.is_visible(question) and tab.count(css(".bar")) == 0
  tab.click("Undo")
  cancel_pass_1(tab)
  choose(tab, :blank)
  expect tab.is_visible(question)
  tab.click("Keep this plan")
  tab.reload()
  expect tab.texts(css(".canceled + .name")) == ["Pass 1"]

  choose(tab, :blank)
  tab.click("Download and replace")
  expect tab.downloads().map(it => json.try_decode<Plan>(it.text())) == [without_pass_1()]
  expect tab.count(css(".bar")) == 0
  tab.click("Undo")
  expect tab.texts(css(".canceled + .name")) == ["Pass 1"] and tab.is_disabled("Undo")

  open_file(tab, `{}`)
  expect tab.is_visible("That file isn't a valid plan.") and not tab.is_visible(question)
}
