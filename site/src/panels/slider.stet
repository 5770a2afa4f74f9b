// A slider that the forecast follows. A whole slide is one step for Undo.
import browser
import ../changes
import ../preview
import ../words

// A slider that's being held, and the value that's saved for it.
type Slide { input: Element, saved: Int }

// The ways that a slide ends. It's also dropped if its panel goes, which takes the slider with it.
type Ending =
  | let_go
  | touch_canceled
  | escaped
  | stepped_to(Int)  // One of the slider's own keys was pressed.
  | overtaken  // Something else ended the preview, such as Undo, an edit or another tab's change.

// A browser's slider can't be told to let go of the pointer, so a new one takes its place.
type Replacement { number: Int = 0, takes_focus: Bool = false }

// `on.slide` should show a preview of the plan with that value.
pub view Slider(label: Str, minutes: Int, least: Int, most: Int, on.slide: Int, children: view()) {
  var slide: Slide? = none
  var replacement = Replacement {}

  fn begin(event: PointerEvent) {
    input = browser.event_of(event.handle)?.target?.as<Element>() else return
    @slide = if event.button == 0 { Slide { input, saved: minutes } } else { none }
  }

  fn end(ending: Ending) {
    match ending {
      :let_go => {}  // The browser's change event comes next, and keeps the preview.
      :touch_canceled | :escaped => preview.end()
      :stepped_to(value) => {
        on.slide(value)
        changes.keep_preview()
      }
      :overtaken => {}  // The preview has ended already.
    }

    is_still_held = ending is not :let_go | :touch_canceled
    if @slide.take() is some(ended) and is_still_held {
      @replacement = Replacement {
        number: @replacement.number + 1,
        takes_focus: ended.input.matches(":focus"),
      }
    }
  }

  // A finger doesn't give the slider the focus, so Escape is heard anywhere.
  task end_when_interrupted {
    run while @slide is not none

    ending = await race(
      () => {
        await Window.wait_for_key("Escape")
        Ending.escaped
      },
      () => {
        await preview.wait_for_end()
        Ending.overtaken
      },
    )
    end(ending)
  }

  // The browser would step from wherever the slide has got to, and not from the saved value.
  fn step_during_slide(event: KeyEvent) {
    saved = @slide?.saved else return
    step = key_step(event.key, most - least) else return
    event.prevent_default()
    end(:stepped_to((saved + step).clamp(least, most)))
  }

  <label>
    <span class="row">{label}<b class="end">{words.duration(minutes)}</b></span>
    <input
      type="range"
      key={@replacement.number}
      autofocus={@replacement.takes_focus}
      aria-label={label}
      min={least}
      max={most}
      value={minutes}
      on.input={on.slide(value)}
      on.change={changes.keep_preview()}
      on.pointerdown={begin(event)}
      on.pointerup={end(:let_go)}
      on.pointercancel={end(:touch_canceled)}
      on.keydown={step_during_slide(event)}
    />
    <small>children()</small>
  </label>
}

// How far a key moves a browser's slider that has this range.
fn key_step(pressed: Str, range: Int) -> Int? {
  tenth = (range + 5) / 10
  match pressed {
    "ArrowRight" | "ArrowUp" => 1
    "ArrowLeft" | "ArrowDown" => -1
    "PageUp" => tenth
    "PageDown" => -tenth
    "End" => range
    "Home" => -range
    else => none
  }
}
