import ./builders { bright_rows, column_of }
import ./mosaic { Brightness }
import ./pitch { Row }

// Row 4 is A3, at 220 Hz. Its next harmonics are on rows 16, 23, 28 and 32.
expect note_of(bright_rows([4, 16, 23, 28])) == 4
expect lit_harmonics(bright_rows([4, 9, 23, 32]), 4) == [1, 3, 5]

test "a bare column has no note, and nor do rows that don't line up" {
  expect note_of(bright_rows([])) is none
  expect note_of(bright_rows([4, 5])) is none
  expect note_of(bright_rows([4, 16, 5, 6, 7])) is none
  expect note_of(bright_rows(List.filled_by(row_count, row => row))) is none
}

test "a lone tile is its own note" (row: Row, brightness: Brightness) {
  expect note_of(column_of([(row, brightness)])) == row
}

test "overtones imply their note when its own row is bare, even under the pool" {
  expect note_of(bright_rows([16, 23, 28])) == 4
  expect note_of(bright_rows([0, 7, 12])) == -12
}

test "a stray tile or a dim backdrop doesn't hide a note" {
  expect note_of(bright_rows([4, 16, 23, 9])) == 4
  backdrop = List.filled_by(20, i => (Row(i + 14), Brightness(1)))
  expect note_of(column_of(backdrop + [(16, 5), (28, 4), (35, 3)])) == 16
}

test "of two notes, the louder is named" {
  expect note_of(column_of([(4, 5), (16, 5), (5, 3), (17, 3)])) == 4
  expect note_of(column_of([(4, 3), (16, 3), (5, 5), (17, 5)])) == 5
}

test "a lit row under nothing but its own overtones is always the note" (
  root: Row,
  brightness: Brightness,
  overtones: List<(Harmonic, Brightness)>,
) {
  tiles = overtones.filter_map(((harmonic, level)) => (try row_of(root, harmonic), level))
  expect note_of(column_of([(root, brightness)] + tiles)) == root
}

test "neighbors with the same note make one run" {
  expect runs_of([]).is_empty()
  expect runs_of([4, 4, none, 4, 7]) == [
    Run { start: 0, end: 2, note: 4 },
    Run { start: 2, end: 3, note: none },
    Run { start: 3, end: 4, note: 4 },
    Run { start: 4, end: 5, note: 7 },
  ]
}

test "a note needs half of the loudness, and just half will do" {
  expect note_of(column_of([(4, 4), (16, 4), (5, 5)])) == 4
  expect note_of(column_of([(4, 4), (16, 4), (5, 5), (6, 1)])) is none
}

test "a missing note needs both its second and its third harmonic" {
  expect note_of(bright_rows([16, 23])) == 4
  expect note_of(bright_rows([23, 32])) is none
}

test "the sixteenth harmonic counts" {
  // For row -1 it's on row 47. The note has half of the loudness only with that tile.
  expect note_of(column_of([(11, 2), (18, 2), (27, 2), (47, 4), (12, 4), (13, 2)])) == -1
}

test "a missing note scores three quarters, and a tie goes to the higher note" {
  expect note_of(bright_rows([4, 16, 5, 17])) == 5

  // Row 16 scores 150, for itself and row 28. Row 4 scores three quarters of those and the rest.
  expect note_of(column_of([(16, 5), (28, 4), (23, 4)])) == 16
  expect note_of(column_of([(16, 5), (28, 4), (23, 4), (32, 1)])) == 4
}
