// Replacing the whole plan, and keeping it in a file.
import browser
import json
import widgets/dialog
import widgets/toasts
import ./changes
import ./rules/plan { Plan }
import ./saving
import ./scenarios
import ./selection

pub type Answer = keep | replace | download_and_replace

var answer: Answer? = none

pub action start_from(incoming: Plan) {
  restart if running

  if not scenarios.would_lose_work(saving.settled, incoming) {
    _ = replace_plan(incoming)
    return
  }

  outside_changes = copy saving.outside_changes
  given = await ask()
  if given == :keep { return }
  if saving.outside_changes != outside_changes { return saving.report_outside_change() }
  outgoing = copy saving.settled
  if replace_plan(incoming) and given == :download_and_replace { download(outgoing) }
}

// Puts a whole new plan in place of this one. Returns whether that changed it.
fn replace_plan(next: Plan) -> Bool {
  selection.select(none)
  is_changed = changes.commit(next)
  if is_changed { toasts.show("Undo brings back the plan that you had.") }
  is_changed
}

fn ask() -> Answer {
  @answer = none
  await until @answer is not none
  @answer else panic("it was waited for")
}

// It's open for as long as `start_from` waits for an answer.
pub view Question() {
  if start_from.running {
    <dialog.AlertDialog aria-label="Replace this plan?" on.close={@answer = :keep}>
      <h2>"Replace this plan?"</h2>
      <p>
        "Undo can bring it back, but only until the page is reloaded or another tab changes the plan."
      </p>
      <footer>
        <button autofocus on.click={@answer = :keep}>"Keep this plan"</button>
        <button on.click={@answer = :replace}>"Replace"</button>
        <button class="primary" on.click={@answer = :download_and_replace}>
          "Download and replace"
        </button>
      </footer>
    </dialog.AlertDialog>
  }
}

pub action open(file: File) {
  queue if running

  if await Files.read_text(file) is some(text) and Plan.from_json(text) is some(plan) {
    start_from(plan)
  } else {
    toasts.show("That file isn't a valid plan.", kind: :error)
  }
}

pub fn download(plan: Plan) {
  Files.download(File([json.encode(plan)], "orbiter-plan.json"))
}
