import json
import test_tabs { css, open_tab, role }
import ./helpers { bar, open_file, start_from, verdict }
import ./scenarios { Scenario }

with test_tabs

test "a blank plan says what to do, and Undo brings back the old one" {
  tab = open_tab("/")
  start_from(tab, :blank)
  expect verdict(tab) == "No data yet" and tab.count(css(".bar")) == 0
  expect tab.is_visible("There are no observations. Double-click an instrument's lane to add one.")
  tab.click("Pass costs")
  expect tab.is_visible("There are no passes. Double-click a station's lane to add one.")

  tab.click("Add")
  tab.click("Camera observation")
  expect verdict(tab) == "4,800 Mb left aboard"
  for _ in 0..2 { tab.click("Undo") }
  expect verdict(tab) == "3,827 Mb lost"
}

test "a downloaded plan can be opened again" {
  tab = open_tab("/")
  start_from(tab, :far)
  tab.click("Download this plan")
  tab.click("Undo")
  expect tab.is_visible("14 min to Earth")

  open_file(tab, tab.downloads()[0].text())
  expect tab.is_visible("22 min to Earth") and tab.is_visible("Up to 40 Mb/min")
}

test "a file that isn't a plan changes nothing" {
  tab = open_tab("/")
  open_file(tab, "[1, 2]")
  expect tab.is_visible("That file isn't a valid plan.") and tab.is_disabled("Undo")
}

test "a plan that breaks a rule is refused, whether it's opened or was saved" {
  (good, bad) = each(
    (`"start":660`, `"start":179`),  // Olympus Mons would overlap Jezero delta by a minute.
    (`"capacity":3000`, `"capacity":2999`),
    (`"instrument":"radar","capacity"`, `"instrument":"camera","capacity"`),
  )
  text = json.encode(Scenario.far.plan())
  expect text.contains(good)
  broken = text.replace(good, bad)

  tab = open_tab("/")
  open_file(tab, broken)
  expect tab.is_visible("That file isn't a valid plan.") and tab.is_visible("14 min to Earth")

  tab.store(:local, "plan", broken)
  tab.reload()
  expect tab.is_visible("Your saved plan couldn't be read, so this is the sample.")
  expect tab.is_visible("14 min to Earth")
}

test "the shortcuts rest while the help is open" {
  tab = open_tab("/")
  tab.click(bar("Jezero delta"))
  tab.click("Help")
  expect tab.has_text(role(:dialog), "Delete what's selected")
  tab.press("delete")
  tab.click("Close")
  expect tab.is_disabled("Undo") and not tab.is_visible(role(:dialog))
}

test "the opening hints and the help mention deadlines and finding a pass" {
  tab = open_tab("/")
  features = ["Needed by", "Find a pass"]
  expect features.all(it => tab.has_text(css(".hints"), it))
  tab.click("Help")
  expect features.all(it => tab.has_text(role(:dialog), it))
}

test "the page fits a phone" {
  tab = open_tab("/")
  tab.resize(360, 740)
  tab.click(bar("Pass 1"))
  for panel in ["Details", "Recorder", "Orbit", "Pass costs"] {
    tab.click(panel)
    expect not tab.overflows_horizontally(css("html"))
  }
}

test "random use never breaks the page" {
  set_time_limit(120s)
  open_tab("/").run_random_steps(60)
}
