import ../rules/activity { Activity }
import ../rules/placing
import ../rules/timing { Span }
import ../selection
import ../words
import ../workspace
import ./pulling
import ./track { percent }

pub view Bar(activity: Activity) {
  <button
    class="bar plain"
    class.pass={activity.is_pass()}
    class.canceled={activity.is_canceled}
    style.left="{percent(activity.span.start)}%"
    style.width="{percent(activity.span.minutes())}%"
    id={selection.bar_id(activity.id)}
    aria-label="{activity.name}, {words.period(activity.span)}"
    aria-pressed={selection.is_selected(activity)}
    class.held={pulling.held_id == activity.id}
    on.click={selection.select(activity.id)}
    // A short bar is drawn wider than its time, so the lane would take this for a click in a gap.
    on.dblclick={if event.target_is_self { event.stop_propagation() }}
    on.keydown={pulling.press_key(activity.id, event)}
    on.pointerdown={if event.target_is_self { pulling.press(activity.id, :whole, event) }}
  >
    <span class="grip left" on.pointerdown={pulling.press(activity.id, :start, event)}/>
    <span class="grip right" on.pointerdown={pulling.press(activity.id, :end, event)}/>
  </button>
  <Name activity={activity}/>
}

// A name goes in the gap after its bar, unless there's more room inside. It slides along the bar if
// it would otherwise be scrolled out of view.
view Name(activity: Activity) {
  around = placing.room_around(workspace.plan, activity, activity.span)
  gap = Span { start: activity.span.end, end: around.end }
  is_inside = activity.span.minutes() > gap.minutes()
  minutes = if is_inside { activity.span.minutes() } else { gap.end - activity.span.start }

  <span
    class="name"
    class.inside={is_inside}
    aria-hidden="true"
    style.left="{percent(activity.span.start)}%"
    style.width="{percent(minutes)}%"
    style.--bar-width="{F64(activity.span.minutes()) * 100.0 / F64(minutes)}%"
  >
    <span>{activity.name}</span>
  </span>
}
