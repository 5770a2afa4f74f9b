import widgets/dialog
import widgets/shortcuts
import ./commands { commands }

pub view Help(on.close) {
  <dialog.Dialog aria-label="How it works" class="help" on.close={on.close()}>
    <h2 tabindex="-1" autofocus>"How it works"</h2>
    <p>"The timeline follows the data from top to bottom."</p>
    <ol>
      <li>
        <b>"Instruments record. "</b>
        "Each fills its own partition, which is charted with a layer for each observation. "
        "When a partition is full, new data is lost."
      </li>
      <li>
        <b>"The radio sends. "</b>
        "It drains the partitions in order of priority, and the oldest data in each first. "
        "It needs a clear view past Mars, and a station that will be listening when the signal arrives."
      </li>
      <li>
        <b>"Stations listen. "</b>
        "A pass hears the orbiter one light time later, and only while Mars is above its horizon. "
        "If two overlap, the faster one gets the data."
      </li>
    </ol>
    <h3>"Deadlines"</h3>
    <p>
      "Select an observation and set " <b>"Needed by"</b> ". "
      "The deadline is met if every megabit has landed by then. It never changes what's sent first."
    </p>
    <h3>"Finding a pass"</h3>
    <p>
      "If an observation loses data, leaves some aboard or is late, select it and press "
      <b>"Find a pass"</b> ". "
      "Each station offers the shortest new pass that gets it all home in time, and you can book one."
    </p>
    <h3>"Keys"</h3>
    <p>"On a bar, the left and right arrows move it, and with Shift they change its length."</p>
    <shortcuts.Sheet commands={commands}/>
    <footer><button class="primary" on.click={on.close()}>"Close"</button></footer>
  </dialog.Dialog>
}
