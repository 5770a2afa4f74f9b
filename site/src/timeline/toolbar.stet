import icons { Icon }
import ../replay/playhead { Speed }
import ../words

pub view Toolbar() {
  <div class="toolbar">
    <button class="primary small play" on.click={playhead.play_or_pause()}>
      if playhead.is_playing { <Icon name={icons.pause}/>"Pause" } else { <Icon name={icons.play}/>"Play" }
    </button>
    <select aria-label="Speed" value={playhead.speed} on.change={playhead.set_speed(value)}>
      for speed in Speed.all { <option value={speed.name}>{speed.label}</option> }
    </select>
  </div>
}
