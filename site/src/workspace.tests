import test_tabs { css, open_tab }

with test_tabs

const unmoved = "Jezero delta, Day 1 01:00 to 03:00"
const moved = "Jezero delta, Day 1 01:10 to 03:10"

test "a change can be undone and redone, and outlasts a reload" {
  tab = open_tab("/")
  tab.press_in(unmoved, "right")
  tab.press("ctrl+z")
  expect tab.name_of(css("#bar-1")) == unmoved
  tab.press("ctrl+shift+z")
  tab.reload()
  expect tab.name_of(css("#bar-1")) == moved
}

test "two tabs share the plan, and neither can undo the other's work" {
  (first, second) = (open_tab("/"), open_tab("/"))
  first.press_in(css("#bar-2"), "right")
  second.press_in(unmoved, "right")
  expect first.name_of(css("#bar-1")) == moved and first.is_disabled("Undo")
  expect second.name_of(css("#bar-2")) == "Olympus Mons, Day 1 11:10 to 13:40"
}

test "planning goes on when the browser's storage is full" {
  tab = open_tab("/")
  tab.set_storage_full(true)
  tab.press_in(unmoved, "right")
  expect tab.name_of(css("#bar-1")) == moved
}

test "a damaged save is reported" {
  tab = open_tab("/")
  tab.store(:local, "plan", `{"sky":1}`)
  tab.reload()
  expect tab.is_visible("Your saved plan couldn't be read, so this is the sample.")
}
