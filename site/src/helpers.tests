// What the page's tests share: opening it, working it and reading it back.
import json
import test_tabs { BrowserTab, css, open_blank_tab, wait }
import ./rules/activity { Activity }
import ./rules/plan { Plan }
import ./scenarios { Scenario }

// Opens the page with these activities, and the blank plan's orbit and shares.
pub fn open_activities(activities: [Activity]) -> BrowserTab {
  var plan = Scenario.blank.plan()
  for activity in activities { expect plan.put(activity) }
  open_plan(plan)
}

// Opens the page with this plan saved in the browser.
pub fn open_plan(plan: Plan) -> BrowserTab { open_save(json.encode(plan)) }

// Opens the page with this text saved in the plan's place.
pub fn open_save(text: Str) -> BrowserTab {
  tab = open_blank_tab()
  tab.store(:local, "plan", text)
  tab.visit("/")
  tab
}

// Saves a plan as another tab would. A tab that doesn't hear of that has missed the save.
pub fn store_plan(tab: BrowserTab, plan: Plan, is_heard: Bool = true) {
  tab.store(:local, "plan", json.encode(plan), is_heard: is_heard)
}

pub fn saved_text(tab: BrowserTab) -> Text? { tab.stored(:local, "plan") }

pub fn saved_plan(tab: BrowserTab) -> Plan { json.decode<Plan>(saved_text(tab) else "") }

pub fn start_from(tab: BrowserTab, scenario: Scenario) {
  tab.click("Start from")
  tab.click(scenario.label)
}

// Chooses a file that holds this text, as "Open a plan" does.
pub fn open_file(tab: BrowserTab, text: Str) {
  tab.add_file("plan.json", "application/json", text.bytes)
  tab.type(css("input[type=file]"), "plan.json")
}

// Selects an activity by its name in the table that's showing.
pub fn select(tab: BrowserTab, name: Str) { tab.click(css("tbody button", text: name)) }

// Types in a field, and presses Enter.
pub fn enter(tab: BrowserTab, field: Str, text: Str) {
  tab.type(field, text)
  tab.press("enter")
}

// Selects an observation, and types when it's needed.
pub fn set_deadline(tab: BrowserTab, name: Str, day: Int, time: Str) {
  select(tab, name)
  tab.type("Day needed by", "Day {day}")
  enter(tab, "Time needed by", time)
}

pub fn set_low_sky(tab: BrowserTab, minutes: Int) {
  tab.click("Orbit")
  tab.type("Low sky", "{minutes}")
}

pub fn verdict(tab: BrowserTab) -> Text { only_text(tab, css("#summary strong")) }

// What Details gives as the selected observation's arrival, or as the selected pass's cost.
pub fn headline(tab: BrowserTab) -> Text { only_text(tab, css("#inspector .headline strong")) }

fn only_text(tab: BrowserTab, target: Str) -> Text {
  texts = tab.texts(target)
  expect texts.size == 1
  texts[0]
}

pub fn headings(tab: BrowserTab) -> List<Text> { tab.texts(css("thead th")) }

// The cells under a heading of the table that's showing, or what a selector picks out inside them.
pub fn column(tab: BrowserTab, heading: Str, inside: Str = "") -> List<Text> {
  at = headings(tab).find(heading) else panic("the table has no such column")
  tab.texts(css("tbody tr > :nth-child({at + 1}) {inside}".trim()))
}

// Picks out something in one lane of the timeline.
pub fn in_lane(lane: Str, selector: Str) -> Text { css("[aria-label='{lane} lane'] {selector}") }

// Picks out an activity's bar, in any lane unless one is named.
pub fn bar(name: Str, lane: Str? = none) -> Text {
  if lane is some(label) { in_lane(label, bar_selector(name)) } else { css(bar_selector(name)) }
}

pub fn left_grip(name: Str) -> Text { css("{bar_selector(name)} .grip.left") }
pub fn right_grip(name: Str) -> Text { css("{bar_selector(name)} .grip.right") }

fn bar_selector(name: Str) -> Text { ".bar[aria-label^='{name}, ']" }

// The times that an activity's bar gives, such as "Day 1 01:00 to 03:00".
pub fn times_of(tab: BrowserTab, name: Str, lane: Str? = none) -> Text {
  tab.name_of(bar(name, lane: lane)).strip_prefix("{name}, ")
    else panic("it was found by that name")
}

// Measures where things are drawn against the ruler, as the minutes when each starts and ends.
pub fn drawn_spans(tab: BrowserTab, target: Str) -> List<(Int, Int)> {
  ruler = tab.bounding_box(css(".ruler .track"))
  tab.bounding_boxes(target).map(box => {
    (minutes((box.x - ruler.x) / ruler.width), minutes((box.x + box.width - ruler.x) / ruler.width))
  })
}

fn minutes(fraction: F64) -> Int { (fraction * 4320.0).round().to_int_clamped(-9999, 9999) }

// Presses on something, and moves the pointer some minutes along the timeline without letting go.
pub fn begin_drag(tab: BrowserTab, target: Str, minutes_later: Int, onto: Str) {
  box = tab.bounding_box(target)
  track = tab.bounding_box(in_lane(onto, ".track"))
  tab.point_at(target, box.width / 2.0, box.height / 2.0)
  tab.pointer_down()
  x = box.x + box.width / 2.0 - track.x + F64(minutes_later) / 4320.0 * track.width
  tab.point_at(in_lane(onto, ".track"), x, 15.0)
  wait(50ms)
}

// These are pixels from the top of a lane.
pub const among_bars = 16.0
pub const below_bars = 40.0

// Double-clicks at a minute of a lane, this many pixels from its top.
pub fn double_click_at(tab: BrowserTab, lane: Str, minute: F64, y: F64 = below_bars) {
  target = in_lane(lane, ".bars")
  tab.point_at(target, tab.bounding_box(target).width * minute / 4320.0, y)
  tab.double_click(target)
}

pub fn scroll_to_foot(tab: BrowserTab) { tab.scroll_by(css("#summary"), 0.0, 9000.0) }

pub type Pointer = mouse | finger

// Opens the sample, or else this plan, on a touch screen if the pointer is a finger.
pub fn open_for(pointer: Pointer, plan: Plan? = none) -> BrowserTab {
  tab = open_blank_tab()
  if pointer == :finger { tab.add_touch_screen() }
  if plan is some(own) { store_plan(tab, own) }
  tab.visit("/")
  tab
}

pub fn Pointer.click(self, tab: BrowserTab, target: Str) {
  if self == :finger { tab.tap(target) } else { tab.click(target) }
}

// These two take a point from the target's top left corner.
pub fn Pointer.down_on(self, tab: BrowserTab, target: Str, x: F64, y: F64) {
  if self == :finger { return tab.finger_down(target, x, y) }
  tab.point_at(target, x, y)
  tab.pointer_down()
}

pub fn Pointer.move_on(self, tab: BrowserTab, target: Str, x: F64, y: F64) {
  if self == :finger { tab.finger_move(target, x, y) } else { tab.point_at(target, x, y) }
}

// These two take a point of the window, so the pointer stays put if the page moves under it.
pub fn Pointer.down(self, tab: BrowserTab, x: F64, y: F64) {
  page = tab.bounding_box(css("html"))
  @down_on(tab, css("html"), x - page.x, y - page.y)
}

pub fn Pointer.move(self, tab: BrowserTab, x: F64, y: F64) {
  page = tab.bounding_box(css("html"))
  @move_on(tab, css("html"), x - page.x, y - page.y)
  wait(50ms)
}

pub fn Pointer.up(self, tab: BrowserTab) {
  if self == :finger { tab.finger_up() } else { tab.pointer_up() }
}

pub fn middle_of(tab: BrowserTab, target: Str) -> (F64, F64) {
  box = tab.bounding_box(target)
  (box.x + box.width / 2.0, box.y + box.height / 2.0)
}
