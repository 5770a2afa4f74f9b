import ../rules/activity { Activity }
import ../selection
import ../words

// A line of a list that leads to an observation. Any note goes under its name, and the children go
// at the right.
pub view ObservationLine(observation: Activity, note: Str? = none, children: view()) {
  <li class="tone-{words.tone(observation.lane)}">
    if note is some(text) {
      <div><Link observation={observation}/><small>{text}</small></div>
    } else {
      <Link observation={observation}/>
    }
    children()
  </li>
}

view Link(observation: Activity) {
  <button class="link toned" on.click={selection.point_out(observation.id)}>
    {observation.name}
  </button>
}
