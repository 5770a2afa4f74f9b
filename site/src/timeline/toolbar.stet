import icons { Icon }
import extra/zoomable/buttons
import widgets/menus
import ../editing
import ../replay/playhead { Speed }
import ../rules/recorder { Instrument }
import ../rules/sky { Station }
import ../words
import ../workspace
import ./zoom

pub view Toolbar() {
  <div class="toolbar">
    <button class="primary small play" on.click={playhead.play_or_pause()}>
      if playhead.is_playing {
        <Icon name={icons.pause}/>"Pause"
      } else {
        <Icon name={icons.play}/>"Play"
      }
    </button>
    <select aria-label="Speed" value={playhead.speed} on.change={playhead.set_speed(value)}>
      for speed in Speed.all { <option value={speed.name}>{speed.label}</option> }
    </select>
    <AddMenu/>
    <ul class="legend" aria-label="Legend">
      <li><i class="blocked"/>"Mars blocks the signal"</li>
      <li><i class="set"/>"Mars has set"</li>
      if workspace.plan.sky.low_sky > 0 { <li><i class="low"/>"Mars is low: half rate"</li> }
      <li><i class="unused"/>"Spare link"</li>
      <li><i class="arrives"/>"Reaches Earth"</li>
      <li><i class="needed"/>"Needed by"</li>
    </ul>
    <div class="zoom">
      <buttons.Buttons
        can_zoom_in={zoom.scale < zoom.max_scale}
        can_zoom_out={zoom.scale > 1}
        on.zoom={zoom.multiply(value)}
      />
    </div>
  </div>
}

view AddMenu() {
  <menus.Menu class="small" popup_label="Add at the playhead">
    view label() { <Icon name={icons.plus}/>"Add" }
    for instrument in Instrument.all {
      <menus.MenuItem on.click={editing.add(:instrument(instrument), playhead.now)}>
        "{instrument.label} observation"
      </menus.MenuItem>
    }
    <hr/>
    for station in Station.all {
      <menus.MenuItem on.click={editing.add(:station(station), playhead.now)}>
        "{station.label} pass"
      </menus.MenuItem>
    }
  </menus.Menu>
}
