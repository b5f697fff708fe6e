// What each row of the pool sounds like. The rows are a semitone apart, from F3 up to E7.

pub const row_count = 48
pub const highest_harmonic = 16

// Row 0 is at the bottom.
pub type Row = Int where 0 <= it < row_count

// A note is numbered as its row is. Overtones can imply one that's up to an octave under the pool.
pub const lowest_note = -12
pub type Note = Int where lowest_note <= it < row_count

// Harmonic 1 is the note itself, and harmonic 3 has three times its frequency.
pub type Harmonic = Int where 1 <= it <= highest_harmonic

// One of the twelve notes in any octave, in semitones above C.
pub type Letter = Int where 0 <= it < 12

const concert_a_row = 16
const rows_from_c0 = 41
pub const letters: List<Text> = ["C", "C♯", "D", "E♭", "E", "F", "F♯", "G", "A♭", "A", "B♭", "B"]

// The frequency of a row in hertz. Ripples bend tones to pitches between the rows.
pub fn frequency(row: F64) -> F64 { 440.0 * ((row - F64(concert_a_row)) / 12.0).exp2() }

pub fn letter_of(note: Note) -> Letter { (note + rows_from_c0) % 12 }

pub fn name_of(note: Note) -> Text { "{letters[letter_of(note)]}{(note + rows_from_c0) / 12}" }

// How far above a note each of its harmonics lies, to the nearest row.
pub table rows_up_to(harmonic: Harmonic) -> Int {
  1    => 0
  2    => 12
  3    => 19
  4    => 24
  5    => 28
  6    => 31
  7    => 34
  8    => 36
  9    => 38
  10   => 40
  11   => 42
  12   => 43
  13   => 44
  14   => 46
  15   => 47
  else => 48
}

// Going up n rows multiplies a frequency by 2^(n/12). So n is the nearest row to a multiple k when
// 2^((n - ½)/12) < k < 2^((n + ½)/12). Raising that to the 24th power leaves only whole numbers.
pub spec fn is_nearest(rows: Int, multiple: Int) -> Bool {
  cube = multiple * multiple * multiple
  sixth = cube * cube
  twelfth = sixth * sixth
  0 <= rows <= 60 and (1 << (2 * rows)) < 2 * twelfth * twelfth < (4 << (2 * rows))
}

// The row nearest a whole multiple of the note's frequency, or none if that's outside the pool.
pub fn row_of(note: Note, harmonic: Harmonic) -> Row? {
  claim if result is some(row) { is_nearest(row - note, harmonic) }
  claim if result is none {
    every row: Row { not is_nearest(row - note, harmonic) }
  }

  Row.of(note + rows_up_to(harmonic))
}
