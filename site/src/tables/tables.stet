import widgets/tabs
import ./arrivals { Arrivals }
import ./passes { Passes }

table Report | label: Str {
  arrivals   | "Arrival times"
  passes     | "Pass costs"
}

pub view Tables() {
  var report = Report.arrivals

  <section class="panel tabbed">
    <tabs.Tabs
      id="reports"
      aria-label="Tables"
      items={Report.all}
      selected={@report}
      on.select={@report = value}
    >
      view label(choice) { {choice.label} }
    </tabs.Tabs>
    <tabs.Panel id="reports">
      match @report {
        :arrivals => <Arrivals/>
        :passes => <Passes/>
      }
    </tabs.Panel>
  </section>
}
