// Where things are in the scene, which looks down on Mars at the left and Earth at the right.
import ../rules/sky { Sky, Station }
import ../rules/timing { minutes_per_day }

const pi = 3.141592653589793

pub data Point { x: F64, y: F64 }

pub const mars = Point { x: 88.0, y: 80.0 }
pub const mars_radius = 44.0
pub const orbit_radius = 62.0
pub const earth = Point { x: 566.0, y: 80.0 }
pub const earth_radius = 30.0

pub fn Point.toward(self, other: Point, fraction: F64) -> Point {
  Point { x: @x + (other.x - @x) * fraction, y: @y + (other.y - @y) * fraction }
}

// Angles go counterclockwise from the right.
fn Point.around(self, radius: F64, angle: F64) -> Point {
  Point { x: @x + radius * angle.cos(), y: @y - radius * angle.sin() }
}

// The scene isn't to scale, so the orbiter changes speed to be in the drawn shadow for just as long
// as the blackout lasts.
pub fn orbiter(sky: Sky, minute: F64) -> Point {
  (period, blackout) = (F64(sky.period), F64(sky.blackout))
  half_shadow = if sky.blackout == 0 { 0.0 } else { (mars_radius / orbit_radius).asin() }
  elapsed = minute - (minute / period).floor() * period
  clear = period - blackout
  angle = if elapsed <= clear {
    (pi - half_shadow) * (2.0 * elapsed / clear - 1.0)
  } else {
    pi + half_shadow * (2.0 * (elapsed - clear) / blackout - 1.0)
  }

  mars.around(orbit_radius, angle)
}

// Returns how far Earth has turned, in whole turns.
pub fn turns(minute: F64) -> F64 { minute / F64(minutes_per_day) }

// A station comes round to Mars's side of Earth half an hour before Mars is high enough to hear.
pub fn dish(station: Station, minute: F64) -> Point {
  earth.around(earth_radius, pi / 2.0 + 2.0 * pi * turns(minute - F64(station.rise - 30)))
}
