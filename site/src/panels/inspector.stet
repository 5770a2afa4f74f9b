// The selected activity: its settings, and what comes of it.
import browser
import icons { Icon }
import ../commands
import ../editing
import ../rules/activity { Activity }
import ../rules/sky { Station }
import ../rules/timing { plan_days }
import ../selection
import ../words
import ./fate { Fate }
import ./worth { Worth }

const no_day = 0

pub view Inspector(activity: Activity) {
  noun = if activity.is_pass() { "pass" } else { "observation" }

  <div id="inspector" class="tone-{words.tone(activity.lane)}">
    <header>
      <h3 class="eyebrow toned">"{activity.lane.label()} {noun}"</h3>
      <button
        class="ghost icon small end"
        aria-label="Delete"
        data-tip="Delete"
        on.click={editing.delete(activity.id)}
      >
        <Icon name={icons.trash_2}/>
      </button>
      <button class="ghost icon small" aria-label="Close details" on.click={selection.select(none)}>
        <Icon name={icons.x}/>
      </button>
    </header>
    <Fields activity={activity}/>
    <button on.click={editing.cancel_or_restore(activity)}>
      if activity.is_canceled { "Restore this {noun}" } else { "Cancel this {noun}" }
    </button>
    if activity.is_pass() { <Worth pass={activity}/> } else { <Fate observation={activity}/> }
  </div>
}

view Fields(activity: Activity) {
  start = activity.span.start
  (day, time) = (words.day_of(start), words.time_of_day(start))

  <div class="fields">
    <label class="name" class.whole-row={not activity.is_pass()}>
      "Name" <Field saved={activity.name} on.change={editing.rename(activity, value)}/>
    </label>
    if activity.lane is :station(station) {
      <label class="name">
        "Station"
        <select
          value={station}
          on.change={editing.put(Activity { ..activity, lane: :station(value) })}
        >
          for choice in Station.all { <option value={choice.name}>{choice.label}</option> }
        </select>
      </label>
    }
    <label>
      "Day"
      <select value={day} on.change={editing.set_start(activity, value, time)}>
        for choice in 1..=plan_days { <option value="{choice}">"{choice}"</option> }
      </select>
    </label>
    <label>"Start" <Field saved={time} on.change={editing.set_start(activity, day, value)}/></label>
    <label>
      "Minutes"
      <Field
        inputmode="numeric"
        saved="{activity.span.minutes()}"
        on.change={editing.set_length(activity, value)}
      />
    </label>
    <label>
      "Mb/min"
      <Field
        inputmode="numeric"
        saved="{activity.rate}"
        on.change={editing.set_rate(activity, value)}
      />
    </label>
    if not activity.is_pass() { <DeadlineFields observation={activity}/> }
  </div>
}

// Either field can begin a deadline. A day alone means its last minute, and a time alone is on the
// day when the observation ends.
view DeadlineFields(observation: Activity) {
  day = observation.needed_by.map(it => words.day_of(it)) else no_day
  time = observation.needed_by.map(it => words.time_of_day(it)) else ""

  <label class="half-row">
    "Needed by"
    <select
      aria-label="Day needed by"
      value={day}
      on.change={
        if value == no_day { return editing.clear_deadline(observation) }
        editing.set_deadline(observation, value, if day == no_day { "23:59" } else { time })
      }
    >
      <option value="{no_day}">"No deadline"</option>
      for choice in 1..=plan_days { <option value="{choice}">"Day {choice}"</option> }
    </select>
  </label>
  <label>
    "Time"
    <Field
      aria-label="Time needed by"
      saved={time}
      on.change={
        on_day = words.day_of(observation.needed_by else observation.span.end)
        editing.set_deadline(observation, on_day, value)
      }
    />
  </label>
  <button
    class="clear"
    aria-label="Clear the deadline"
    disabled={day == no_day}
    on.click={editing.clear_deadline(observation)}
  >
    "Clear"
  </button>
}

// A text field. The keys for Undo and Redo act on its typing while it has any, and otherwise on the
// plan.
view Field(saved: Str, on.change: Text, ...input) {
  <input
    value={saved}
    on.change={on.change(value)}
    on.keydown={
      if value == saved { commands.press_undo_or_redo(event) }
      if event.key == "Enter" { end_typing_step(event) }
    }
    ...
  />
}

// The browser undoes a run of typing as one step, even past an Enter. Setting the caret ends a run.
fn end_typing_step(event: KeyEvent) {
  field = browser.event_of(event.handle)?.target?.as<HTMLInputElement>() else return
  field.set_selection_range(field.selection_start, field.selection_end)
}
