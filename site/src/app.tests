import test_tabs { css, open_tab }
import ./helpers { bar, start_from, verdict }

with test_tabs

test "a blank plan says what to do, and Undo brings back the old one" {
  tab = open_tab("/")
  start_from(tab, :blank)
  expect verdict(tab) == "No data yet" and tab.count(css(".bar")) == 0
  expect tab.is_visible("There are no observations. Double-click an instrument's lane to add one.")
  tab.click("Pass costs")
  expect tab.is_visible("There are no passes. Double-click a station's lane to add one.")

  tab.click("Add")
  tab.click("Camera observation")
  expect verdict(tab) == "4,800 Mb left aboard"
  for _ in 0..2 { tab.click("Undo") }
  expect verdict(tab) == "3,827 Mb lost"
}

test "the page fits a phone" {
  tab = open_tab("/")
  tab.resize(360, 740)
  tab.click(bar("Pass 1"))
  for panel in ["Details", "Recorder", "Orbit", "Pass costs"] {
    tab.click(panel)
    expect not tab.overflows_horizontally(css("html"))
  }
}

test "random use never breaks the page" {
  set_time_limit(120s)
  open_tab("/").run_random_steps(60)
}
