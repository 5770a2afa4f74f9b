test "Mars hides Earth at the end of each orbit" {
  sky = Sky { light_time: 10, period: 120, blackout: 40 }
  hidden = Span { start: 0, end: 300 }.runs_where(minute => not sky.is_clear(minute))
  expect hidden == [Span { start: 80, end: 120 }, Span { start: 200, end: 240 }]
}

test "Madrid sees Mars from 01:00 to 12:00, and Goldstone from 08:30 to 19:30" {
  second_day = Span { start: 1440, end: 2880 }
  expect second_day.runs_where(minute => Station.madrid.sees_mars(minute))
    == [Span { start: 1500, end: 2160 }]
  expect second_day.runs_where(minute => Station.goldstone.sees_mars(minute))
    == [Span { start: 1950, end: 2610 }]
}

test "Canberra's view of Mars runs over midnight" {
  in_view = Span { start: 0, end: 2000 }.runs_where(minute => Station.canberra.sees_mars(minute))
  expect in_view == [Span { start: 0, end: 120 }, Span { start: 900, end: 1560 }]
}

test "some station can always see Mars" {
  for minute in 0..minutes_per_day { expect Station.all.any(station => station.sees_mars(minute)) }
}

fn low_on_day_1(station: Station, low_sky: LowSky) -> List<(Int, Int)> {
  sky = Sky { light_time: 10, period: 120, blackout: 40, low_sky }
  Span { start: 0, end: minutes_per_day }
    .runs_where(minute => sky.is_low(station, minute))
    .map(it => (Int(it.start), Int(it.end)))
}

test "Mars is low just after it rises and just before it sets" {
  expect low_on_day_1(:madrid, 0).is_empty()
  expect low_on_day_1(:madrid, 1) == [(60, 61), (719, 720)]
  expect low_on_day_1(:madrid, 60) == [(60, 120), (660, 720)]
  expect low_on_day_1(:goldstone, 120) == [(510, 630), (1050, 1170)]
}

test "at Canberra, Mars is low before it first sets, and not because the plan has just begun" {
  expect low_on_day_1(:canberra, 60) == [(60, 120), (900, 960)]
  expect low_on_day_1(:canberra, 120) == [(0, 120), (900, 1020)]
}
