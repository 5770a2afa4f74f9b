import ../rules/ledger { Ledger, Place }
import ../words

// Shows how some data is split between the four places where it can be.
pub view LedgerBar(ledger: Ledger) {
  <div class="ledger">
    <div class="shares" aria-hidden="true">
      for place in Place.all if place.amount_in(ledger) > 0 {
        <span class="place-{place.name}" style.flex-grow={place.amount_in(ledger)}/>
      }
    </div>
    <dl>
      for place in Place.all {
        <div class="place-{place.name}" class.nothing={place.amount_in(ledger) == 0}>
          <dt>{place.label}</dt>
          <dd>{words.megabits(place.amount_in(ledger))}</dd>
        </div>
      }
    </dl>
  </div>
}
