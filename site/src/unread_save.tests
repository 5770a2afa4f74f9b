import test_tabs { BrowserTab, css, open_blank_tab }

with test_tabs

const now_warning = "Your saved plan couldn't be read, so this is the sample."
const earlier_warning = "An earlier plan couldn't be read."

fn open_save(text: Str) -> BrowserTab {
  tab = open_blank_tab()
  tab.store(:local, "plan", text)
  tab.visit("/")
  tab
}

fn downloaded(tab: BrowserTab) -> Text? {
  tab.click("Download it")
  tab.downloads().last()?.text()
}

test "a save that can't be read is offered back until it's discarded" {
  tab = open_save(`{"sky":1}`)
  expect tab.is_visible(now_warning) and tab.count(css(".bar")) == 24
  tab.press_in(css("#bar-19"), "enter")
  tab.click("Cancel this pass")
  tab.reload()
  expect tab.is_visible(earlier_warning) and downloaded(tab) == `{"sky":1}`

  tab.click("Discard it")
  tab.reload()
  expect tab.count(css(".alert")) == 0 and tab.texts(css(".canceled + .name")) == ["Pass 1"]
}
