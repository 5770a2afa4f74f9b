import json
import test_tabs { BrowserTab, css, open_blank_tab, open_tab }
import ./helpers { bar, open_save, saved_text, times_of }
import ./scenarios { Scenario }

with test_tabs

const now_warning = "Your saved plan couldn't be read, so this is the sample."
const earlier_warning = "An earlier plan couldn't be read."

fn downloaded(tab: BrowserTab) -> Text? {
  tab.click("Download it")
  tab.downloads().last()?.text()
}

test "a save that can't be read is offered back until it's discarded" {
  tab = open_save(`{"sky":1}`)
  expect tab.is_visible(now_warning) and tab.count(css(".bar")) == 24
  tab.press_in(bar("Pass 1"), "enter")
  tab.click("Cancel this pass")
  tab.reload()
  expect tab.is_visible(earlier_warning) and downloaded(tab) == `{"sky":1}`

  tab.click("Discard it")
  tab.reload()
  expect tab.count(css(".alert")) == 0 and tab.texts(css(".canceled + .name")) == ["Pass 1"]
}

fn nudge(tab: BrowserTab) { tab.press_in(bar("Jezero delta"), "right") }

test "any unread text comes back exactly, whatever is done meanwhile" {
  set_time_limit(120s)
  text = each("", "null", "\u{feff} \{\"é\":\r\n\t\"🛰\" \n")
  tab = open_save(text)
  tab.reload()
  expect tab.texts(css(".alert p")) == [now_warning] and downloaded(tab) == text

  for steps in [["Start from", "Mars at its farthest"], ["Undo"], ["Add", "Madrid pass"]] {
    for target in steps { tab.click(target) }
    expect tab.texts(css(".alert p")) == [earlier_warning] and downloaded(tab) == text
  }

  expect downloaded(open_tab("/")) == text
}

test "the later of two unread saves is offered, and discarding it ends the offer in every tab" {
  (tab, other) = (open_save("first"), open_tab("/"))
  nudge(other)
  tab.store(:local, "plan", "second")
  tab.reload()
  if each(false, true) { nudge(tab) }
  expect downloaded(tab) == "second"

  tab.click("Discard it")
  expect tab.count(css(".alert")) == 0 and other.count(css(".alert")) == 0
  nudge(tab)
  tab.reload()
  expect tab.count(css(".alert")) == 0 and tab.stored_keys(:local) == ["plan"]
}

test "the latest is offered, even if it was once superseded" {
  tab = open_tab("/")
  for text in ["first", "second", "first"] {
    tab.store(:local, "plan", text)
    nudge(tab)
    expect downloaded(tab) == text
  }
}

test "of the copies that an older version of the page set aside, the last is offered" {
  tab = open_blank_tab()
  tab.store(:local, "plan.unread", "text 1")
  for number in 2..=10 { tab.store(:local, "plan.unread.{number}", "text {number}") }
  tab.visit("/")
  expect tab.is_visible(earlier_warning) and downloaded(tab) == "text 10"
  tab.click("Discard it")
  expect tab.stored_keys(:local).is_empty()
}

test "discarding keeps the plan on show and its Undo, even if it couldn't be saved before" {
  tab = open_save("damaged")
  tab.set_storage_full(each(false, true))
  nudge(tab)
  expect tab.texts(css(".alert p")) == [earlier_warning] and downloaded(tab) == "damaged"

  tab.set_storage_full(false)
  tab.click("Discard it")
  expect tab.is_enabled("Undo")
  tab.reload()
  expect times_of(tab, "Jezero delta") == "Day 1 01:10 to 03:10"
  expect tab.count(css(".alert")) == 0
}

test "a tab that missed another's save neither offers nor discards that" {
  tab = open_save("damaged")
  theirs = json.encode(Scenario.far.plan())
  tab.store(:local, "plan.unread", "damaged", is_heard: false)
  tab.store(:local, "plan", theirs, is_heard: false)
  if each(false, true) { nudge(tab) }
  expect downloaded(tab) == "damaged"

  tab.click("Discard it")
  expect saved_text(tab) == theirs and tab.count(css(".alert")) == 0
}

test "discarding an earlier text spares a later one that this tab hasn't warned of" {
  tab = open_save("first")
  nudge(tab)
  tab.store(:local, "plan", "second", is_heard: false)
  tab.click("Discard it")

  // An open tab goes on showing the last plan that it could read, so this isn't the sample.
  expect times_of(tab, "Jezero delta") == "Day 1 01:10 to 03:10"
  expect tab.is_visible(earlier_warning) and downloaded(tab) == "second"
}

test "a damaged save is reported" {
  tab = open_tab("/")
  tab.store(:local, "plan", `{"sky":1}`)
  tab.reload()
  expect tab.is_visible(now_warning)
}
