import widgets/tabs
import ../selection { Panel }
import ./inspector { Inspector }
import ./orbit_panel { OrbitPanel }
import ./recorder_panel { RecorderPanel }
import ./summary { Overflows, Summary }

pub view Sidebar() {
  <aside>
    <Summary/>
    <section class="panel tabbed">
      <tabs.Tabs
        id="panels"
        aria-label="Panels"
        items={Panel.all}
        selected={selection.panel}
        on.select={selection.show_panel(value)}
      >
        view label(panel) { {panel.label} }
      </tabs.Tabs>
      <tabs.Panel id="panels">
        match selection.panel {
          :details => <Details/>
          :recorder => <RecorderPanel/>
          :orbit => <OrbitPanel/>
        }
      </tabs.Panel>
    </section>
  </aside>
}

view Details() {
  if selection.activity is some(activity) {
    <Inspector activity={activity} key={activity.id}/>
  } else {
    <Overflows/>
    <h3 class="eyebrow ruled">"Can you get it all home?"</h3>
    <ul class="hints">
      <li><b>"Drag a bar"</b> " to move it, or its ends to stretch it."</li>
      <li><b>"Double-click a lane"</b> " to add an observation or a pass."</li>
      <li><b>"Select an observation"</b> " to see when it reaches Earth."</li>
      <li><b>"Select a pass"</b> " to see what canceling it would cost."</li>
      <li><b>"Set \"Needed by\""</b> " on an observation to give it a deadline."</li>
      <li><b>"Find a pass"</b> " for an observation that loses data or is late."</li>
    </ul>
  }
}
