// Replacing the whole plan, and keeping it in a file.
import browser
import json
import widgets/toasts
import ./rules/plan { Plan }
import ./workspace

pub fn start_from(plan: Plan) {
  workspace.select(none)
  if workspace.commit(plan) { toasts.show("Undo brings back the plan that you had.") }
}

pub action open(file: File) {
  queue if running

  if await Files.read_text(file) is some(text) and json.try_decode<Plan>(text) is some(plan) {
    start_from(plan)
  } else {
    toasts.show("That file isn't a valid plan.", kind: :error)
  }
}

pub fn download() {
  Files.download(File([json.encode(workspace.settled)], "orbiter-plan.json"))
}
