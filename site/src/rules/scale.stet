// The rows that new tiles keep to.
import ./pitch { Letter, Row, letter_of, row_count }

pub table Mode | label: Str   | semitones: List<Int> {
  any_note     | "Any note"   | [0, 1, 2, 3, 4, 5, 6, 7, 8, 9, 10, 11]
  major        | "Major"      | [0, 2, 4, 5, 7, 9, 11]
  minor        | "Minor"      | [0, 2, 3, 5, 7, 8, 10]
  pentatonic   | "Pentatonic" | [0, 2, 4, 7, 9]
}

pub data Scale { mode: Mode, key: Letter }

pub const every_row = Scale { mode: :any_note, key: 0 }

pub fn Scale.has(self, row: Row) -> Bool {
  claim if @mode == :any_note { result }

  @mode.semitones.has((letter_of(row) - @key).floor_mod(12))
}

// Where a tile goes that's drawn on a row.
pub fn Scale.nearest(self, row: Row) -> Row {
  claim never panics
  claim @has(result)

  // No row of the scale is nearer, and in a tie it's the lower.
  claim every other: Row {
    if @has(other) and other != result {
      (result - row).abs() < (other - row).abs()
        or ((result - row).abs() == (other - row).abs() and result < other)
    }
  }

  // A tile never jumps far from the hand that draws it.
  claim (result - row).abs() <= 2

  if @has(row) { return row }
  match (@below(row), @above(row)) {
    (some(lower), some(upper)) => if row - lower <= upper - row { lower } else { upper }
    (some(only), none) | (none, some(only)) => only
    (none, none) => panic("every scale has a row in the pool")
  }
}

// The scale's next row up, unless that would be outside the pool.
pub fn Scale.above(self, row: Row) -> Row? {
  claim if result is some(next) { next > row and @has(next) }
  claim every other in row + 1..row_count {
    if @has(other) { result is some(next) and next <= other }
  }

  for next in row + 1..row_count {
    if @has(next) { return next }
  }

  none
}

pub fn Scale.below(self, row: Row) -> Row? {
  claim if result is some(next) { next < row and @has(next) }
  claim every other in 0..row {
    if @has(other) { result is some(next) and other <= next }
  }

  for next in reverse 0..row {
    if @has(next) { return next }
  }

  none
}
