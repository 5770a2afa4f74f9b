test "the orbiter is drawn in Mars's shadow just when the signal is blocked" (
  sky: Sky,
  minute: u16,
) {
  at = orbiter(sky, F64(minute) + 0.5)
  is_in_shadow = at.x < mars.x and (at.y - mars.y).abs() < mars_radius

  // With no blackout, no shadow is drawn.
  expect (is_in_shadow and sky.blackout > 0) != sky.is_clear(minute)
}

test "a station that sees Mars is drawn facing it" (station: Station, minute: u16) {
  expect not station.sees_mars(minute) or dish(station, F64(minute)).x < earth.x
}
