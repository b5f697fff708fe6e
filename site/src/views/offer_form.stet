// Choosing which tiles to be offered, and laying them.
import ../rules/offer { Style }
import ../state/offers { Scope }
import ../state/overtones

pub view OfferForm() {
  <div class="heading">
    <h3>"Make it fuller, or sing a vowel"</h3>
    <label>
      <input type="checkbox" checked={offers.is_outlined} on.change={offers.set_outlined(checked)}/>
      "Preview"
    </label>
  </div>
  <div class="segmented" role="group" aria-label="Kind of tiles to offer">
    for style in Style.all {
      <button aria-pressed={offers.style == style} on.click={offers.choose_style(style)}>
        {style.label}
      </button>
    }
  </div>
  <div class="segmented" role="group" aria-label="Where to offer tiles">
    for scope in Scope.all {
      <button aria-pressed={offers.scope == scope} on.click={offers.choose_scope(scope)}>
        {scope.label}
      </button>
    }
  </div>
  <button class="accept" disabled={offers.tiles.is_empty()} on.click={offers.accept()}>
    if not offers.tiles.is_empty() {
      "Lay {offers.tiles.size.with_noun("suggested tile", "suggested tiles")}"
    } else if offers.is_all_outside_scale {
      "Nothing more in this scale"
    } else if overtones.note is none {
      "No note to add to"
    } else {
      "Nothing more to add"
    }
  </button>
}
