// A picture of the orbiter, Earth and the signal between them at the playhead.
import random
import ../rules/flows
import ../rules/sky { Station }
import ../workspace
import ./caption { main_sender }
import ./geometry { Point, earth, earth_radius, mars, mars_radius, orbit_radius }
import ./playhead

const width = 620.0
const height = 160.0
const stars = scatter_stars()

// They run past both sides, which a wide window shows.
fn scatter_stars() -> List<Point> {
  var rng = random.new(4)
  List.filled_by(130, _ => Point {
    x: (rng.float() * 2.0 - 0.5) * width,
    y: rng.float() * (height - 30.0),
  })
}

pub view Scene() {
  live first_in_flight = max(playhead.now - workspace.plan.sky.light_time, 0)

  <svg viewBox="0 0 {width} {height}" role="img" aria-label="The signal between Mars and Earth">
    for i, star in stars key i {
      <circle class="star" cx={star.x} cy={star.y} r={0.4 + F64(i % 3) * 0.25}/>
    }
    <Mars/>
    <Earth/>
    for sent_at in @first_in_flight..playhead.now { <Wave sent_at={sent_at}/> }
    <Orbiter/>
  </svg>
}

view Mars() {
  <radialGradient id="mars-light" cx="0.75" cy="0.35" r="0.85">
    <stop offset="0" stop-color="#f3a068"/>
    <stop offset="0.55" stop-color="#b8502a"/>
    <stop offset="1" stop-color="#3a140d"/>
  </radialGradient>
  if workspace.plan.sky.blackout > 0 {
    <rect
      class="shadow"
      x={-width}
      y={mars.y - mars_radius}
      width={width + mars.x}
      height={2.0 * mars_radius}
    />
  }
  <g transform="translate({mars.x} {mars.y})">
    <circle class="orbit" r={orbit_radius}/>
    <circle r={mars_radius} fill="url(#mars-light)"/>
    <path
      class="terrain"
      d="M-30 4q10-12 22-5t20-9q8-3 9 6t13 9q-6 12-20 8t-22 4-22-13zM-16-24q8-6 15-1-6 8-15 1zM4 27q9-4 15 1-7 7-15-1z"
    />
    <path class="ice" d="M-14-41.7a44 44 0 0 1 28 0q-6 6-14 4.5t-14-4.5z"/>
  </g>
}

view Earth() {
  <radialGradient id="earth-light" cx="0.4" cy="0.35" r="0.8">
    <stop offset="0" stop-color="#5fb0ff"/>
    <stop offset="1" stop-color="#0f2c66"/>
  </radialGradient>
  <circle class="globe" cx={earth.x} cy={earth.y} r={earth_radius} fill="url(#earth-light)"/>
  <g transform="translate({earth.x} {earth.y}) rotate({-360.0 * geometry.turns(playhead.position)})">
    <path
      class="land"
      d="M-6-9q-2-12 6-17 12 1 18 11 5 10-1 19-8 3-11-5T-6-9zM-11 2q7 3 7 10t6 13q-10 2-13-6-11-2-12-11 6-1 12-6zM-21-15q6-2 7 5-6 4-7-5z"
    />
  </g>
  for station in Station.all { <Dish station={station}/> }
}

view Dish(station: Station) {
  live is_listening = workspace.plan.activities.any(
    it => it.lane == :station(station) and it.is_listening(playhead.now)
  )

  at = geometry.dish(station, playhead.position)
  label = earth.toward(at, 1.4)

  <g class="dish" class.listening={@is_listening}>
    <circle cx={at.x} cy={at.y} r="3"/>
    <text x={label.x} y={label.y}>{station.label.first_bytes(1)}</text>
  </g>
}

// One minute's data, on its way from where the orbiter was to where the station will be.
view Wave(sent_at: Int) {
  live passes = workspace.plan.passes()

  sky = workspace.plan.sky
  sender = main_sender(workspace.forecast, sent_at) else return
  receiver = flows.receiver(sky, @passes, sent_at) else return
  :station(station) = @passes[receiver].lane else return
  progress = (playhead.position - F64(sent_at + 1)) / F64(sky.light_time)
  at = geometry.orbiter(sky, F64(sent_at + 1))
    .toward(geometry.dish(station, F64(sent_at + 1 + sky.light_time)), progress)
  reach = 4.0 + 14.0 * progress

  <path
    class="wave tone-{sender.name}"
    d="M{at.x - reach * 0.3} {at.y - reach}q{reach * 0.6} {reach} 0 {2.0 * reach}"
  />
}

view Orbiter() {
  at = geometry.orbiter(workspace.plan.sky, playhead.position)

  <g class="orbiter" transform="translate({at.x} {at.y})">
    <path class="wings" d="M-3-14h6v9h-6zM-3 5h6v9h-6z"/>
    <path d="M-4-4h7v8h-7zM8-6a6 7 0 0 0 0 12z"/>
  </g>
}
