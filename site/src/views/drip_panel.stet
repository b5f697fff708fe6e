// The schedule of drips, and the settings of the one that's chosen.
import icons { Icon }
import ../rules/mosaic { column_count }
import ../rules/piece { most_drips }
import ../rules/pitch { name_of }
import ../rules/water { Drip, Weight }
import ../state/drips
import ../state/gestures
import ../state/studio
import ../state/tools

pub view DripPanel() {
  <section class="panel" aria-label="Drips" tabindex="-1">
    <header>
      <h2>"Drips"</h2>
      <small>"{studio.piece.drips.size} of {most_drips}"</small>
    </header>
    if studio.piece.drips.is_empty() {
      <p class="muted">
        "The water is still. Pick the Drip tool and click the pool to send a ripple through your tones."
      </p>
    } else {
      <div class="numbers">
        for index in 0..studio.piece.drips.size {
          <button
            class="plain"
            aria-label="Drip {index + 1}"
            aria-pressed={index == drips.chosen_index}
            on.click={
              tools.choose(:drip)
              drips.choose(index)
            }
          >
            "{index + 1}"
          </button>
        }
      </div>
    }
    if drips.chosen is some(drip) { <Settings drip={drip}/> }
  </section>
}

view Settings(drip: Drip) {
  <p class="schedule">
    "Lands on {name_of(drip.spot.row)} in column {drip.spot.column + 1}, as the line reaches column {drip.falls_at + 1}."
  </p>
  <input
    type="range"
    aria-label="When the drip falls"
    min="1"
    max={column_count}
    value={drip.falls_at + 1}
    on.input={drips.fall_at(value - 1)}
    on.change={gestures.finish()}
  />
  <div class="actions">
    <div class="segmented" role="group" aria-label="Weight">
      for weight in Weight.all {
        <button aria-pressed={drip.weight == weight} on.click={drips.weigh(weight)}>
          {weight.label}
        </button>
      }
    </div>
    <button
      class="ghost icon"
      aria-label="Remove this drip"
      data-tip="Remove this drip"
      on.click={drips.remove_chosen()}
    >
      <Icon name={icons.trash_2}/>
    </button>
  </div>
}
