import widgets/tooltips
import ./timeline/timeline { Timeline }

view Page() {
  <div class="app dark">
    <h1>"Orbiter Recorder Timeline"</h1>
    <main><Timeline/></main>
    <tooltips.Tooltips/>
  </div>
}
