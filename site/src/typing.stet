// Leaving a text field saves what's typed in it. A press or a drag leaves the field here, before it
// does anything else.
import browser
import page

// What's being pressed, while the focus is kept in a text field.
var awaiting_focus: HTMLElement? = none

// Leaving a field saves it, which can move a control before its press is over. So the focus only
// moves with the click, just before the control hears of that.
pub fn listen() {
  window.on_mousedown(event => keep_focus(event), capture: true)
  window.on_click(
    _ => if @awaiting_focus.take() is some(control) {
      control.focus(prevent_scroll: true, focus_visible: false)
    },
    capture: true,
  )
}

fn keep_focus(event: MouseEvent) {
  @awaiting_focus = none
  if event.button != 0 or not page.exists("input:read-write:focus") { return }

  // A field is worked by the press itself, and needs no click.
  control = event.target_element?.closest("input, select, button, label") else return
  if control.matches("input, select") { return }
  event.prevent_default()
  @awaiting_focus = control.as<HTMLElement>()
}

// A drag has no click. What's typed is only saved if the focus leaves before the field is taken
// away, so a drag waits for this before it selects its bar.
pub fn leave_field_for_drag() {
  if document.active_element is some(focused) { focused.blur() }
  await next_draw()
}
