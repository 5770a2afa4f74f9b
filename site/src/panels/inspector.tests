import test_tabs { BrowserTab, css, open_tab, wait }
import ../helpers { bar, enter, headline, open_plan, saved_text, times_of, verdict }
import ../rules/helpers as rules_helpers { observation, plan_of }

with test_tabs

test "an observation can be set by typing" {
  tab = open_tab("/")
  tab.click(bar("Jezero delta"))
  enter(tab, "Name", " Phobos ")
  tab.type("Day", "3")
  enter(tab, "Minutes", "45")
  enter(tab, "Start", "23:07")
  enter(tab, "Mb/min", "100")
  expect times_of(tab, "Phobos") == "Day 3 23:07 to 23:52"
  expect tab.texts(css("#inspector dd")) == ["0 Mb", "0 Mb", "4,500 Mb", "0 Mb"]
  expect headline(tab) == "After day 3"
}

test "the limits themselves can be typed" {
  tab = open_tab("/")
  tab.click(bar("Jezero delta"))
  enter(tab, "Minutes", "10")
  enter(tab, "Start", "4:59")
  enter(tab, "Mb/min", "1")
  expect times_of(tab, "Jezero delta") == "Day 1 04:59 to 05:09"
  expect tab.texts(css("#inspector dd")) == ["10 Mb", "0 Mb", "0 Mb", "0 Mb"]

  tab.type("Day", "3")
  enter(tab, "Start", "23:50")
  enter(tab, "Mb/min", "500")
  expect times_of(tab, "Jezero delta") == "Day 3 23:50 to 24:00"
  expect tab.texts(css("#inspector dd")) == ["0 Mb", "0 Mb", "5,000 Mb", "0 Mb"]
}

test "an entry that can't be used is explained, and put back" {
  mistakes = [
    ("Start", "10:00", "That would overlap Olympus Mons, Day 1 11:00 to 13:30."),
    ("Start", "soon", "Write a time from 00:00 to 23:59."),
    ("Minutes", "4261", "That would run past Day 3 24:00."),
    ("Minutes", "9", "Write a length of at least 10 whole minutes."),
    ("Mb/min", "0", "Write a whole number from 1 to 500."),
    ("Mb/min", "501", "Write a whole number from 1 to 500."),
    ("Name", "  ", "A name can't be blank."),
  ]
  tab = open_tab("/")
  tab.click(bar("Jezero delta"))
  for (field, text, reason) in mistakes {
    before = tab.value(field)
    enter(tab, field, text)
    expect tab.is_visible(reason) and tab.value(field) == before and tab.is_disabled("Undo")
    wait(10s)
  }
}

test "canceling or deleting an observation frees its room in the recorder" {
  tab = open_tab("/")
  for way in ["Cancel this observation", "Delete", "x", "delete", "backspace"] {
    tab.click(bar("Gale crater"))
    if way is "x" | "delete" | "backspace" { tab.press(way) } else { tab.click(way) }
    expect verdict(tab) == "627 Mb lost"
    tab.click("Undo")
    expect verdict(tab) == "3,827 Mb lost"
  }
}

test "after Enter, Ctrl+Z undoes the change, and after more typing it undoes just that" {
  tab = open_tab("/")
  tab.click(bar("Valles Marineris"))
  enter(tab, "Mb/min", "77")
  expect verdict(tab) == "10,487 Mb lost"
  tab.press("ctrl+z")
  expect tab.value("Mb/min") == "40" and verdict(tab) == "3,827 Mb lost"
  tab.press("ctrl+shift+z")
  expect tab.value("Mb/min") == "77" and verdict(tab) == "10,487 Mb lost"

  tab.press("1")
  expect tab.value("Mb/min") == "771"
  tab.press("ctrl+z")
  expect tab.value("Mb/min") == "77" and verdict(tab) == "10,487 Mb lost"
}

// What a field shows, and the plan that's saved.
fn field_and_save(tab: BrowserTab, field: Str) -> (Text, Text?) {
  (tab.value(field), saved_text(tab))
}

test "in each field, the undo keys act on the typing while there is some, and otherwise on the plan" {
  set_time_limit(120s)
  (field, entry) = each(
    ("Name", "Phobos"),
    ("Start", "02:00"),
    ("Minutes", "30"),
    ("Mb/min", "7"),
    ("Time needed by", "20:00"),
  )
  tab = open_plan(plan_of([observation(1, :camera, 0, 200)]))
  tab.click(bar("Target 1"))
  first = field_and_save(tab, field)
  enter(tab, field, entry)
  second = field_and_save(tab, field)
  expect second.0 == entry and second.1 != first.1

  // An x would cancel the observation if it weren't typing.
  typed = (entry + "x", second.1)
  for (key, wanted) in [
    ("x", typed),
    ("ctrl+shift+z", typed),
    ("ctrl+z", second),
    ("ctrl+z", first),
    ("ctrl+z", first),
    ("ctrl+shift+z", second),
    ("ctrl+shift+z", second),
    ("ctrl+z", first),
    ("tab", first),
  ] {
    expect tab.is_focused(field)
    tab.press(key)
    expect field_and_save(tab, field) == wanted
  }

  expect tab.is_disabled("Undo") and tab.is_enabled("Redo")
}

test "the undo keys in one field undo and redo a change that was made elsewhere" {
  tab = open_tab("/")
  for target in ["Add", "Madrid pass"] { tab.click(target) }
  enter(tab, "Mb/min", "77")
  tab.press_in("Name", "ctrl+z")
  expect tab.value("Mb/min") == "40"

  // This takes the field away with its pass.
  tab.press("ctrl+z")
  expect tab.count(css(".bar")) == 24
  for _ in 0..2 { tab.press("ctrl+shift+z") }
  expect tab.value("Mb/min") == "77"
}
