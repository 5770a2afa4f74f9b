import ./timing { Span }

test "Mars hides Earth at the end of each orbit" {
  sky = Sky { light_time: 10, period: 120, blackout: 40 }
  hidden = Span { start: 0, end: 300 }.runs_where(minute => not sky.is_clear(minute))
  expect hidden == [Span { start: 80, end: 120 }, Span { start: 200, end: 240 }]
}

test "Canberra's view of Mars runs over midnight" {
  in_view = Span { start: 0, end: 2000 }.runs_where(minute => Station.canberra.sees_mars(minute))
  expect in_view == [Span { start: 0, end: 120 }, Span { start: 900, end: 1560 }]
}

test "some station can always see Mars" {
  for minute in 0..minutes_per_day { expect Station.all.any(station => station.sees_mars(minute)) }
}
