// Finds the note whose overtones a column's lit rows line up as.
import ./mosaic { Column, lit_count, loudness_of }
import ./pitch {
  Harmonic, Note, Row, highest_harmonic, is_nearest, lowest_note, row_count, row_of, rows_up_to,
}

part proofs/harmony

pub const harmonics: List<Harmonic> = List.filled_by(highest_harmonic, i => i + 1)

// The rule in README.md, for the claims. It goes row by row, and shares only the table of
// loudnesses with the search below.
spec fn lies_on(row: Int, note: Note) -> Bool {
  any multiple in 1..=16 { is_nearest(row - note, multiple) }
}

spec fn has_lit(column: Column, note: Note, multiple: Int) -> Bool {
  any row in 0..row_count { column[row] is not none and is_nearest(row - note, multiple) }
}

spec fn loudness_at(column: Column, row: Int) -> Int {
  if column.get(row) is some(some(tile)) { loudness_of(tile.brightness) } else { 0 }
}

spec fn whole_loudness(column: Column) -> Int {
  range_list(0, row_count).sum(row => loudness_at(column, row))
}

spec fn tiles_on(column: Column, note: Note) -> Int {
  range_list(0, row_count).sum(row => Int(lies_on(row, note) and loudness_at(column, row) > 0))
}

spec fn loudness_explained(column: Column, note: Note) -> Int {
  range_list(0, row_count).sum(row => if lies_on(row, note) { loudness_at(column, row) } else { 0 })
}

spec fn is_lone_tile(column: Column, row: Int) -> Bool {
  loudness_at(column, row) > 0
    and every other in 0..row_count { other == row or column[other] is none }
}

pub spec fn could_be(column: Column, note: Note) -> Bool {
  is_lone_tile(column, note)
    or (tiles_on(column, note) >= 2
      and 2 * loudness_explained(column, note) >= whole_loudness(column)
      and (has_lit(column, note, 1) or (has_lit(column, note, 2) and has_lit(column, note, 3))))
}

// In quarters.
pub spec fn score_of(column: Column, note: Note) -> Int {
  loudness_explained(column, note) * (if has_lit(column, note, 1) { 4 } else { 3 })
}

// How loud the column is on one of a note's harmonics, which is 0 if that row is bare.
pub fn loudness_on(column: Column, note: Note, harmonic: Harmonic) -> Int {
  row = row_of(note, harmonic) else return 0
  tile = column[row] else return 0
  loudness_of(tile.brightness)
}

// Which of a note's harmonics are lit, from the lowest.
pub fn lit_harmonics(column: Column, note: Note) -> List<Harmonic> {
  harmonics.filter(harmonic => loudness_on(column, note, harmonic) > 0)
}

fn total_loudness(column: Column) -> Int {
  column.sum(spot => if spot is some(tile) { loudness_of(tile.brightness) } else { 0 })
}

// How well a note explains the column, or 0 if it doesn't. It goes by loudness, so that a dim
// backdrop can't hide a bright voice.
fn fit_of(column: Column, note: Note) -> Int {
  claim result >= 0
  claim if result > 0 { lit_harmonics(column, note).size >= 1 }
  claim (result > 0) == could_be(column, note)
  claim if result > 0 { result == score_of(column, note) }

  proof {
    harmonics_agree_with_rows(column, note)
    tiles_agree(column, note)
    loudness_agrees(column, note)
  }

  has_root = loudness_on(column, note, 1) > 0

  // The ear hears a missing note from its next two harmonics. Higher ones are so close together
  // that they'd fit any cluster.
  is_implied = loudness_on(column, note, 2) > 0 and loudness_on(column, note, 3) > 0
  if not has_root and not is_implied { return 0 }

  lit = lit_harmonics(column, note)
  if lit.size < 2 and lit_count(column) > 1 { return 0 }
  explained = lit.sum(harmonic => loudness_on(column, note, harmonic))
  if 2 * explained < total_loudness(column) { return 0 }

  // Every overtone of a note also fits the octave below, so a missing note counts for less.
  explained * (if has_root { 4 } else { 3 })
}

// The note that fits best, and the highest of them in a tie. A lone tile is its own note.
pub fn note_of(column: Column) -> Note? {
  claim (result is none) == every note: Note { not could_be(column, note) }
  claim if result is some(best) {
    could_be(column, best) and every note: Note {
      if could_be(column, note) {
        score_of(column, note) < score_of(column, best)
          or (score_of(column, note) == score_of(column, best) and note <= best)
      }
    }
  }

  // It never names a note that nothing in the column belongs to.
  claim if result is some(best) { lit_harmonics(column, best).size >= 1 }

  var best: Note? = none, best_fit = 0
  for note in lowest_note..row_count {
    invariant every tried in lowest_note..note { fit_of(column, tried) <= best_fit }
    invariant if best is some(found) {
      0 < best_fit == fit_of(column, found)
        and every tried in found + 1..note { fit_of(column, tried) < best_fit }
    } else {
      best_fit == 0
    }

    fit = fit_of(column, note)
    if fit > 0 and fit >= best_fit {
      best = note
      best_fit = fit
    }
  }

  best
}

// However bright or dim they are, a tile's own overtones never turn it into another note. With no
// overtones, that's a lone tile.
pub proof fn overtones_keep_their_note(column: Column, root: Row) {
  require column[root] is not none
  require every row in 0..row_count { column[row] is none or lies_on(row, root) }
  claim note_of(column) == root

  root_explains_all(column, root)
  if note_of(column) is some(best) { nothing_explains_more(column, best, root) }
}

// Neighboring columns that have the same note, from `start` up to but not including `end`.
pub data Run { start: Int, end: Int, note: Note? }

pub fn Run.has(self, column: Int) -> Bool { @start <= column < @end }

pub fn runs_of(notes: [Note?]) -> List<Run> {
  // The runs cover the columns in order, and each is as long as it can be.
  claim result.is_empty() == notes.is_empty()
  claim if not result.is_empty() {
    result[0].start == 0 and result[result.size - 1].end == notes.size
  }

  claim every run in result {
    0 <= run.start < run.end <= notes.size
      and every i in run.start..run.end { notes[i] == run.note }
  }

  claim every i in 1..result.size {
    result[i].start == result[i - 1].end and result[i].note != result[i - 1].note
  }

  var runs = List<Run>(), start = 0
  for i, note in notes {
    if i + 1 == notes.size or notes[i + 1] != note {
      runs.push(Run { start, end: i + 1, note })
      start = i + 1
    }
  }

  runs
}
