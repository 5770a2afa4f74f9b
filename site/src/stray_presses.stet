// The second half of a double click or tap does nothing if the first has taken its target away.
import browser

type Press { target: Element, event: MouseEvent }

fn Press.is_still_there(self) -> Bool {
  @target.contains(document.element_from_point(@event.client_x, @event.client_y))
}

// The last press that wasn't a repeat, such as the first half of a double click or tap.
var first: Press? = none

// Whether the latest press repeats one whose target has since gone, moved or been covered.
var is_stray = false

// Stet drops a stray click on a button, but not a stray press on a lane, a slider or a divider.
pub fn listen() {
  window.on_pointerdown(_ => @is_stray = false, capture: true)
  window.on_mousedown(event => begin(event), capture: true)
  window.on_click(event => drop_if_stray(event), capture: true)
  window.on_dblclick(event => drop_if_stray(event), capture: true)

  // A drag begins before the browser says that its press is a repeat, so it's kept from moving.
  window.on_pointermove(
    event => if @is_stray and event.buttons != 0 { event.stop_immediate_propagation() },
    capture: true,
  )
}

fn begin(event: MouseEvent) {
  target = event.target_element else return
  if event.detail < 2 {
    @first = Press { target: target.closest("button") else target, event }
  } else if @first is some(first) {
    @is_stray = not first.target.contains(target) and not first.is_still_there()
    drop_if_stray(event)
  }
}

// A click that a key makes is never a repeat.
fn drop_if_stray(event: MouseEvent) {
  if not @is_stray or event.detail < 2 { return }
  event.prevent_default()
  event.stop_immediate_propagation()
}
