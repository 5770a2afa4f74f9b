// The moment of the plan that's being looked at, which can be scrubbed or played.
import ../rules/timing { Minute, plan_minutes }

pub table Speed | label: Str | minutes_per_second: F64 {
  slow          | "10 min/s" | 10.0
  usual         | "1 h/s"    | 60.0
  fast          | "4 h/s"    | 240.0
}

// This has fractions of a minute so that the scene moves smoothly. It starts in the middle of the
// sample's first pass, where there's something to see.
pub var position = 500.0
pub var is_playing = false
pub var speed = Speed.usual

pub live now: Minute = @position.floor().to_int_clamped(0, plan_minutes)

pub fn move_to(minute: Int) {
  @position = F64(minute)
  @is_playing = false
}

pub fn set_speed(chosen: Speed) { @speed = chosen }

pub fn play_or_pause() {
  if @now == plan_minutes { @position = 0.0 }
  @is_playing = not @is_playing
}

task play {
  run while @is_playing

  var last_frame = await Window.next_frame()
  while @now < plan_minutes {
    frame = await Window.next_frame()

    // A hidden tab gets no frames, and shouldn't leap ahead when it comes back.
    seconds = min(frame - last_frame, 250.0) / 1000.0
    last_frame = frame
    @position = min(@position + seconds * @speed.minutes_per_second, F64(plan_minutes))
  }

  @is_playing = false
}
