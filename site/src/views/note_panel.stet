// What the examined column's rows add up to.
import icons { Icon }
import ../rules/harmony { harmonics, lit_harmonics }
import ../rules/mosaic { Column, column_count, lit_count }
import ../rules/pitch { Note, frequency, name_of, row_of }
import ../state/offers
import ../state/overtones
import ./offer_form { OfferForm }

pub view NotePanel() {
  <section class="panel" aria-label="Overtones">
    <header>
      <h2>"Overtones"</h2>
      <ColumnStepper/>
    </header>
    <div class="verdict">
      if overtones.note is some(note) {
        <p class="note"><b>{name_of(note)}</b>" {frequency(F64(note)).to_fixed(0)} Hz"</p>
        <Ladder column={overtones.column} note={note}/>
      } else {
        <p class="note muted"><b>"No note"</b></p>
      }
      <p class="finding">{finding(overtones.column, overtones.note)}</p>
    </div>
    <OfferForm/>
  </section>
}

view ColumnStepper() {
  live column = overtones.examined

  <div class="stepper">
    <button
      class="ghost icon small"
      aria-label="Previous column"
      on.click={overtones.examine((@column - 1).floor_mod(column_count))}
    >
      <Icon name={icons.chevron_left}/>
    </button>
    <small>"Column {@column + 1}"</small>
    <button
      class="ghost icon small"
      aria-label="Next column"
      on.click={overtones.examine((@column + 1) % column_count)}
    >
      <Icon name={icons.chevron_right}/>
    </button>
  </div>
}

fn finding(column: Column, found: Note?) -> Text {
  tiles = lit_count(column)
  if tiles == 0 {
    return "This column is bare. Lay a tile in it, or pick a note under the pool."
  }

  note = found else return "Its {tiles} tiles don't line up as the overtones of one note."
  if tiles == 1 { return "One pure tone, with no overtones yet." }

  lit = lit_harmonics(column, note)
  share = if lit.size == tiles { "All {tiles} tiles" } else { "{lit.size} of its {tiles} tiles" }
  root = if lit.has(1) { "" } else { " The note itself is missing, but your ear fills it in." }
  "{share} line up on this note's harmonics.{root}"
}

// A bar for each harmonic, as tall as its tile is bright. One that's only offered is hollow.
view Ladder(column: Column, note: Note) {
  <div
    class="ladder"
    role="img"
    aria-label="Lit harmonics: {lit_harmonics(column, note).map(it => "{it}").join(", ")}"
  >
    for harmonic in harmonics {
      row = row_of(note, harmonic)
      tile = if row is some(inside) { column[inside] } else { none }
      <div class="rung" class.outside={row is none}>
        if tile is some(laid) { <i class="laid" style.height="{laid.brightness * 20}%"></i> }
        if offers.in_column.first_where(it => it.harmonic == harmonic) is some(offered) {
          <i class="offered" style.height="{offered.tile.brightness * 20}%"></i>
        }
        <span>"{harmonic}"</span>
      </div>
    }
  </div>
}
