import widgets/toasts
import widgets/tooltips
import ./commands
import ./masthead { Masthead }
import ./panels/sidebar { Sidebar }
import ./plan_files
import ./replay/replay { Replay }
import ./scenarios
import ./stray_presses
import ./tables/tables { Tables }
import ./timeline/timeline { Timeline }
import ./typing

// A plan is replaced only if that loses no work, or the planner has agreed to it.
claim before plan_files.replace_plan(next) {
  scenarios.would_lose_work(_, next) returned false
    or plan_files.ask returned :replace | :download_and_replace
}

// A press acts on what the planner pressed, and never on what the page then puts under the pointer.
// Stray presses are dropped first, so that none of them leaves a field.
task watch_presses {
  stray_presses.listen()
  typing.listen()
}

view Page() {
  <div class="app dark" on.keydown={commands.press(event)}>
    <Masthead/>
    <main>
      <Replay/>
      <Timeline/>
      <Sidebar/>
      <Tables/>
    </main>
    <toasts.ToastList/>
    <tooltips.Tooltips/>
  </div>
}
