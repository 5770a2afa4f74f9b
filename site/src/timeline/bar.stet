import ../rules/activity { Activity }
import ../rules/placing
import ../words
import ../workspace
import ./track { percent }

// Most bars are too short for a name, so that goes in the gap before the next one.
pub view Bar(activity: Activity) {
  span = activity.span
  gap = placing.room_around(workspace.plan, activity).end - span.end

  <button
    class="bar plain"
    class.canceled={activity.is_canceled}
    style.left="{percent(span.start)}%"
    style.width="{percent(span.minutes())}%"
    id="bar-{activity.id}"
    aria-label="{activity.name}, {words.period(span)}"
  ></button>
  <span
    class="name"
    aria-hidden="true"
    style.left="{percent(span.end)}%"
    style.max-width="{percent(gap)}%"
  >
    {activity.name}
  </span>
}
