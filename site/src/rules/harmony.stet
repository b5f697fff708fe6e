// Finds the note whose overtones a column's lit rows line up as.
import ./mosaic { Column, lit_count, loudness_of }
import ./pitch { Harmonic, Note, highest_harmonic, lowest_note, row_count, row_of }

pub const harmonics: List<Harmonic> = List.filled_by(highest_harmonic, i => i + 1)

// How loud the column is on one of a note's harmonics, which is 0 if that row is bare.
pub fn loudness_on(column: Column, note: Note, harmonic: Harmonic) -> Int {
  row = row_of(note, harmonic) else return 0
  tile = column[row] else return 0
  loudness_of(tile.brightness)
}

// Which of a note's harmonics are lit, from the lowest.
pub fn lit_harmonics(column: Column, note: Note) -> List<Harmonic> {
  harmonics.filter(harmonic => loudness_on(column, note, harmonic) > 0)
}

fn total_loudness(column: Column) -> Int {
  column.sum(spot => if spot is some(tile) { loudness_of(tile.brightness) } else { 0 })
}

// How well a note explains the column, or 0 if it doesn't. It goes by loudness, so that a dim
// backdrop can't hide a bright voice.
fn fit_of(column: Column, note: Note) -> Int {
  claim result >= 0
  claim if result > 0 { lit_harmonics(column, note).size >= 1 }

  has_root = loudness_on(column, note, 1) > 0

  // The ear hears a missing note from its next two harmonics. Higher ones are so close together
  // that they'd fit any cluster.
  is_implied = loudness_on(column, note, 2) > 0 and loudness_on(column, note, 3) > 0
  if not has_root and not is_implied { return 0 }

  lit = lit_harmonics(column, note)
  if lit.size < 2 and lit_count(column) > 1 { return 0 }
  explained = lit.sum(harmonic => loudness_on(column, note, harmonic))
  if 2 * explained < total_loudness(column) { return 0 }

  // Every overtone of a note also fits the octave below, so a missing note counts for less.
  explained * (if has_root { 4 } else { 3 })
}

// The note that fits best, and the highest of them in a tie. A lone tile is its own note.
pub fn note_of(column: Column) -> Note? {
  claim (result is none) == every note: Note { fit_of(column, note) == 0 }
  claim if result is some(best) {
    every note: Note {
      fit_of(column, note) <= fit_of(column, best)
        and (note <= best or fit_of(column, note) < fit_of(column, best))
    }
  }

  // It never names a note that nothing in the column belongs to.
  claim if result is some(best) { lit_harmonics(column, best).size >= 1 }

  var best: Note? = none, best_fit = 0
  for note in lowest_note..row_count {
    invariant every tried in lowest_note..note { fit_of(column, tried) <= best_fit }
    invariant if best is some(found) {
      0 < best_fit == fit_of(column, found)
        and every tried in found + 1..note { fit_of(column, tried) < best_fit }
    } else {
      best_fit == 0
    }

    fit = fit_of(column, note)
    if fit > 0 and fit >= best_fit {
      best = note
      best_fit = fit
    }
  }

  best
}

// Neighboring columns that have the same note, from `start` up to but not including `end`.
pub data Run { start: Int, end: Int, note: Note? }

pub fn Run.has(self, column: Int) -> Bool { @start <= column < @end }

pub fn runs_of(notes: [Note?]) -> List<Run> {
  var runs = List<Run>(), start = 0
  for i, note in notes {
    if i + 1 == notes.size or notes[i + 1] != note {
      runs.push(Run { start, end: i + 1, note })
      start = i + 1
    }
  }

  runs
}
