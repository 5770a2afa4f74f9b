import widgets/toasts
import widgets/tooltips
import ./commands
import ./masthead { Masthead }
import ./panels/sidebar { Sidebar }
import ./plan_files
import ./presses  // Its task watches every press.
import ./replay/replay { Replay }
import ./scenarios
import ./tables/tables { Tables }
import ./timeline/timeline { Timeline }

// A plan is replaced only if that loses no work, or the planner has agreed to it.
claim before plan_files.replace_plan(next) {
  scenarios.would_lose_work(_, next) returned false
    or plan_files.ask returned :replace | :download_and_replace
}

view Page() {
  <div class="app dark" on.keydown={commands.press(event)}>
    <Masthead/>
    <main>
      <Replay/>
      <Timeline/>
      <Sidebar/>
      <Tables/>
    </main>
    <toasts.ToastList/>
    <tooltips.Tooltips/>
  </div>
}
