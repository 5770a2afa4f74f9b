// What the planner can't move: the orbit, the distance to Earth and the turning of the Earth.
import json { Json }
import ./timing { Span, minutes_per_day, whole_plan }

// Mars is between 3 and 22 light-minutes from Earth.
pub type LightTime = Int where 3 <= it <= 22
pub type Period = Int where 120 <= it <= 480
pub type Blackout = Int where 0 <= it <= 60
pub type LowSky = Int where 0 <= it <= 120

// Each orbit takes `period` minutes, and Mars hides Earth for the last `blackout` of them. Mars is
// low at a station for `low_sky` minutes after it rises, and for as many before it sets.
pub data Sky { light_time: LightTime, period: Period, blackout: Blackout, low_sky: LowSky = 0 }

pub Sky is Json { omits_defaults = true }

// Whether the orbiter has a clear view of Earth during this minute.
pub fn Sky.is_clear(self, minute: Int) -> Bool { minute.floor_mod(@period) < @period - @blackout }

pub fn Sky.blackouts(self) -> List<Span> { whole_plan.runs_where(minute => not @is_clear(minute)) }

// Earth notices each blackout one light time after it happens.
pub fn Sky.silences(self) -> List<Span> {
  whole_plan.runs_where(minute => minute >= @light_time and not @is_clear(minute - @light_time))
}

// Mars rises over a station at the same minute of each day, and stays up for eleven hours.
pub table Station | label: Str  | rise: Int {
  madrid          | "Madrid"    | 60
  goldstone       | "Goldstone" | 510
  canberra        | "Canberra"  | 900
}

pub Station is Json

const minutes_in_view = 11 * 60

fn Station.since_rising(self, minute: Int) -> Int { (minute - @rise).floor_mod(minutes_per_day) }

pub fn Station.sees_mars(self, minute: Int) -> Bool { @since_rising(minute) < minutes_in_view }

pub fn Station.below_horizon(self) -> List<Span> {
  whole_plan.runs_where(minute => not @sees_mars(minute))
}

// Whether Mars is up but near this station's horizon, during a minute on Earth.
pub fn Sky.is_low(self, station: Station, minute: Int) -> Bool {
  since_rising = station.since_rising(minute)
  since_rising < @low_sky or minutes_in_view - @low_sky <= since_rising < minutes_in_view
}

pub fn Sky.low_spans(self, station: Station) -> List<Span> {
  whole_plan.runs_where(minute => @is_low(station, minute))
}

// On any day, a station sees Mars for the first eleven hours after it rises, and not for the rest.
pub proof fn mars_is_up_for_eleven_hours(station: Station, day: i8, since_rising: Int) {
  require 0 <= since_rising < 24 * 60
  claim station.sees_mars(Int(day) * 24 * 60 + station.rise + since_rising)
    == (since_rising < 11 * 60)
}

// Mars is low just when it's up, but hadn't risen `low_sky` minutes ago or will have set in as
// many.
pub proof fn mars_is_low_near_the_horizon(sky: Sky, station: Station, minute: i32) {
  spec now = Int(minute)
  claim sky.is_low(station, now)
    == (station.sees_mars(now)
      and not (station.sees_mars(now - sky.low_sky) and station.sees_mars(now + sky.low_sky)))
}
