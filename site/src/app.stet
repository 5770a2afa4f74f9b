import widgets/tooltips
import ./commands
import ./masthead { Masthead }
import ./timeline/timeline { Timeline }

view Page() {
  <div class="app dark" on.keydown={commands.press(event)}>
    <Masthead/>
    <main><Timeline/></main>
    <tooltips.Tooltips/>
  </div>
}
