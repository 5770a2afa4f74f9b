import widgets/toasts
import widgets/tooltips
import ./commands
import ./masthead { Masthead }
import ./panels/sidebar { Sidebar }
import ./replay/replay { Replay }
import ./tables/tables { Tables }
import ./timeline/timeline { Timeline }

view Page() {
  <div class="app dark" on.keydown={commands.press(event)}>
    <Masthead/>
    <main>
      <Replay/>
      <Timeline/>
      <Sidebar/>
      <Tables/>
    </main>
    <toasts.ToastList/>
    <tooltips.Tooltips/>
  </div>
}
