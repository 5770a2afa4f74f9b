// What's kept in the browser: the plan, which every tab shares, and any save that can't be read.
import browser
import storage
import widgets/toasts
import ./rules/plan { Plan }
import ./scenarios { Scenario }

const save_key = "plan"

// A save that can't be read stays in the plan's place until the next save, when Stet's storage sets
// it aside under this key.
const set_aside_key = "plan.unread"

live saved = storage.slot(
  save_key,
  Scenario.busy.plan(),
  from_text: Plan.from_json,
  on.outside_change: @outside_changes += 1,
)

live set_aside = storage.slot<Text>(set_aside_key, "", from_text: as_found)

fn as_found(text: Str) -> Text? { text }

// How many times this tab has heard that another changed the plan.
pub var outside_changes = 0

// The plan, without any drag that's under way.
pub live settled = @saved.value

pub live has_unread = @saved.is_unreadable or @set_aside.found is not none
pub live is_sample_standing_in = @saved.is_unreadable and @saved.found is none

// A tab that was frozen may have missed another's save. Returns false if so, and then shows that
// tab's plan in place of erasing it.
pub fn save(next: Plan) -> Bool {
  erase_superseded()
  shown = copy @settled
  is_saved = @saved.change(newest => {
    if newest != shown { return false }
    newest = copy next
    true
  })

  if not is_saved { report_outside_change() }
  is_saved
}

pub fn report_outside_change() {
  toasts.show("Another tab has changed the plan, so your change wasn't made.", kind: :warning)
}

// A tab that catches up with a save that it missed has missed any copy that was set aside too.
task catch_up {
  restart on @outside_changes

  @set_aside.read_again()
}

// Returns the latest save that couldn't be read, exactly as it was saved.
pub fn unread_text() -> Text? { unread_in_place() else last_set_aside() }

// The plan on show is saved in the unread text's place, unless it's only the sample standing in.
pub fn discard_unread() {
  erase_set_aside()
  shown = copy @saved.found
  if @saved.is_unreadable and unread_in_place() is not none {
    _ = Storage.set(:local, save_key, none)
    if shown is some(own) { @saved.set(own) }
  }

  @saved.read_again()
}

// Returns what's saved in the plan's place, if that can't be read. It looks afresh, in case this
// tab has missed another's save.
fn unread_in_place() -> Text? {
  text = try Storage.get(:local, save_key)
  if Plan.from_json(text) is none { text } else { none }
}

// Storage won't set the same text aside twice, so the copies' order may not say which is the later.
// Erasing them before it makes another leaves no doubt.
fn erase_superseded() {
  if @saved.is_unreadable and unread_in_place() is not none { erase_set_aside() }
}

fn erase_set_aside() {
  for key in set_aside_keys() { _ = Storage.set(:local, key, none) }
}

fn last_set_aside() -> Text? {
  keys = set_aside_keys()
  Storage.get(:local, try keys.max_by(key => (key.size, key[..])))
}

// Any after the first are "plan.unread.2", "plan.unread.3" and so on.
fn set_aside_keys() -> List<Text> {
  Storage.keys(:local).filter(it => it.starts_with(set_aside_key))
}
