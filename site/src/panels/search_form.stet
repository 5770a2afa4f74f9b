import icons { Icon }
import ../rules/pass_search { Offer }
import ../rules/sky { Station }
import ../search
import ../words

// Asks each station for a pass that would save the selected observation.
pub view SearchForm() {
  <div id="search-form">
    <div class="ask">
      <button class="primary" aria-busy={search.start.running} on.click={search.start()}>
        <Icon name={icons.search}/>"Find a pass"
      </button>
      <label>
        "at"
        <input
          inputmode="numeric"
          aria-label="New pass's Mb/min"
          value="{search.rate}"
          on.change={search.set_rate(value)}
        />
        "Mb/min"
      </label>
    </div>
    <div role="status">
      if search.start.running { <p class="muted">"Searching…"</p> }
      if search.offers is some(offers) {
        <ul class="lines" id="offers">
          for station in Station.all { <Line station={station} offer={offers.get(station)}/> }
        </ul>
      }
    </div>
  </div>
}

view Line(station: Station, offer: Offer?) {
  <li>
    <div>
      <b>{station.label}</b>
      if offer is some(found) {
        <p>{words.period(found.span)}</p>
        <small>
          "Whole plan: "
          <span class.good={found.verdict == :all_home}>{words.verdict(found.verdict)}</span>
        </small>
      } else {
        <p class="muted">"No single pass will do"</p>
      }
    </div>
    if offer is not none {
      <button class="small" aria-label="Book it at {station.label}" on.click={search.book(station)}>
        "Book it"
      </button>
    }
  </li>
}
