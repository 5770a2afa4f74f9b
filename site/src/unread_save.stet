// Offering back a save that can't be read. It stays in the plan's place until the next save, when
// Stet's storage sets it aside.
import browser
import storage
import ./workspace

const set_aside_key = "plan.unread"

live set_aside = storage.slot<Text>(set_aside_key, "", from_text: as_found)

fn as_found(text: Str) -> Text? { text }

// A tab that catches up with a save that it missed has missed any copy too.
task catch_up {
  restart on workspace.outside_changes

  @set_aside.read_again()
}

pub view UnreadSave() {
  if workspace.is_unreadable or @set_aside.found is not none {
    <div class="alert warning" role="alert">
      <p>
        if workspace.is_unreadable and workspace.is_untouched {
          "Your saved plan couldn't be read, so this is the sample."
        } else {
          "An earlier plan couldn't be read."
        }
      </p>
      <div class="row">
        <button class="small" on.click={download()}>"Download it"</button>
        <button class="small" on.click={discard()}>"Discard it"</button>
      </div>
    </div>
  }
}

fn download() {
  text = workspace.unreadable_text() else last_set_aside() else return
  Files.download(File([text], "orbiter-plan-unread.json"))
}

fn discard() {
  erase_set_aside()
  workspace.erase_unreadable_text()
}

// Storage won't set the same text aside twice, so the copies' order may not say which is the later.
// Erasing them before it makes another leaves no doubt.
pub fn erase_superseded() {
  if workspace.unreadable_text() is not none { erase_set_aside() }
}

fn erase_set_aside() {
  for key in set_aside_keys() { _ = Storage.set(:local, key, none) }
}

fn last_set_aside() -> Text? {
  keys = set_aside_keys()
  Storage.get(:local, try keys.max_by(key => (key.size, key[..])))
}

// Any after the first are "plan.unread.2", "plan.unread.3" and so on.
fn set_aside_keys() -> List<Text> {
  Storage.keys(:local).filter(it => it.starts_with(set_aside_key))
}
