import test_tabs { css, open_tab, role }
import ./helpers { bar }

with test_tabs

test "the shortcuts rest while the help is open" {
  tab = open_tab("/")
  tab.click(bar("Jezero delta"))
  tab.click("Help")
  expect tab.has_text(role(:dialog), "Delete what's selected")
  tab.press("delete")
  tab.click("Close")
  expect tab.is_disabled("Undo") and not tab.is_visible(role(:dialog))
}

test "the opening hints and the help mention deadlines and finding a pass" {
  tab = open_tab("/")
  features = ["Needed by", "Find a pass"]
  expect features.all(it => tab.has_text(css(".hints"), it))
  tab.click("Help")
  expect features.all(it => tab.has_text(role(:dialog), it))
}
