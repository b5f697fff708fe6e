// The extra tiles that would make a column's note fuller, or more like a voice.
import ./harmony { harmonics, lit_harmonics, note_of }
import ./mosaic { Brightness, Column, Mosaic, Spot, Tile, column_count, lit_count }
import ./pitch { Harmonic, Note, Row, frequency, is_nearest, row_count, row_of, rows_up_to }
import ./scale { Scale }

// A vowel is two bands of overtones that the mouth makes louder, which are called formants. These
// are their middles in hertz, for a high voice.
pub table Style | label: Str | formants: (F64, F64)? {
  fuller        | "Fuller"   | none
  ah            | "Ah"       | (850.0, 1220.0)
  eh            | "Eh"       | (600.0, 2000.0)
  ee            | "Ee"       | (310.0, 2450.0)
  oh            | "Oh"       | (500.0, 850.0)
  oo            | "Oo"       | (330.0, 700.0)
}

pub data Suggestion { harmonic: Harmonic, row: Row, tile: Tile }

// A tile that would be more steps dimmer than this adds too little to be worth offering.
const most_dimming = 3
const hertz_per_dimming = 110.0

// Each harmonic is about as much softer as its number, as a bowed string's is.
table string_dimming(harmonic: Harmonic) -> Int {
  1     => 0
  2     => 1
  3..=5 => 2
  6..=8 => 3
  else  => most_dimming + 1
}

// The harmonic nearest a formant is at full strength, and its neighbors fall away.
fn formant_dimming(note: Note, harmonic: Harmonic, formant: F64) -> Int {
  hertz = frequency(F64(note))
  distance = (hertz * F64(harmonic) - formant).abs()
  if distance <= hertz / 2.0 { return 0 }
  (distance / hertz_per_dimming).round().to_int_clamped(1, most_dimming + 1)
}

// How many steps dimmer than the note's brightest tile a harmonic should be.
fn dimming_of(note: Note, harmonic: Harmonic, style: Style) -> Int {
  (low, high) = style.formants else return string_dimming(harmonic)
  in_bands = min(formant_dimming(note, harmonic, low), formant_dimming(note, harmonic, high) + 1)

  // The vocal cords put some strength in the first two harmonics, whatever the vowel.
  if harmonic <= 2 { min(in_bands, harmonic + 1) } else { in_bands }
}

fn brightest_tile(column: Column, note: Note) -> Tile? {
  claim if lit_harmonics(column, note).size >= 1 { result is not none }

  harmonics.filter_map(harmonic => column[try row_of(note, harmonic)]).max_by(it => it.brightness)
}

// So no two are on one row.
pub spec fn is_rising(suggestions: [Suggestion]) -> Bool {
  every later in 0..suggestions.size {
    every earlier in 0..later { suggestions[earlier].row < suggestions[later].row }
  }
}

// The tiles that a style asks for on bare rows, in the glaze of the note's brightest tile. One
// that's outside the scale is left out, since on any other row it wouldn't be an overtone.
fn wanted_tiles(column: Column, note: Note, style: Style, scale: Scale) -> List<Suggestion> {
  claim every it in result {
    is_nearest(it.row - note, it.harmonic) and column[it.row] is none and scale.has(it.row)
  }

  claim is_rising(result)

  // Fuller asks for each of the first eight harmonics that's bare, in the pool and in the scale.
  claim if style == :fuller and note_of(column) == note {
    every harmonic in 1..=8 {
      if row_of(note, harmonic) is some(row) and column[row] is none and scale.has(row) {
        any it in result { it.row == row }
      }
    }
  }

  lead = brightest_tile(column, note) else return []
  var wanted = List<Suggestion>()
  for done, harmonic in harmonics {
    invariant every it in wanted {
      it.harmonic <= done and it.row == note + rows_up_to(it.harmonic)
    }

    invariant if style == :fuller {
      every tried in 1..=min(done, 8) {
        if row_of(note, tried) is some(row) and column[row] is none and scale.has(row) {
          any it in wanted { it.row == row }
        }
      }
    }

    row = row_of(note, harmonic) else continue
    dimming = dimming_of(note, harmonic, style)
    if column[row] is not none or not scale.has(row) or dimming > most_dimming { continue }
    tile = Tile { brightness: max(lead.brightness - dimming, 1), glaze: lead.glaze }
    wanted.push(Suggestion { harmonic, row, tile })
  }

  wanted
}

pub fn with_tiles(column: Column, suggestions: [Suggestion]) -> Column {
  claim every row in 0..row_count {
    result[row] == column[row] or suggestions.any(it => it.row == row and result[row] == it.tile)
  }

  claim if is_rising(suggestions) {
    every it in suggestions { result[it.row] == it.tile }
  }

  claim if is_rising(suggestions) and every it in suggestions { column[it.row] is none } {
    lit_count(result) == lit_count(column) + suggestions.size
  }

  var filled = column
  for done, suggestion in suggestions {
    invariant if is_rising(suggestions) and every it in suggestions { column[it.row] is none } {
      lit_count(filled) == lit_count(column) + done
        and every later in done..suggestions.size { filled[suggestions[later].row] is none }
    }

    filled[suggestion.row] = suggestion.tile
  }

  filled
}

spec fn under(row: Row, suggestions: [Suggestion]) -> [Suggestion] {
  suggestions.filter(it => it.row < row)
}

pub fn offer_for(column: Column, style: Style, scale: Scale) -> List<Suggestion> {
  claim never panics

  // Suggested tiles lie on the rows nearest whole multiples of the detected note.
  claim every it in result {
    note_of(column) is some(note) and is_nearest(it.row - note, it.harmonic)
  }

  claim every it in result { scale.has(it.row) }

  // Taking an offer never covers a tile of the artist's, or turns the note into another.
  claim every it in result { column[it.row] is none }
  claim result.is_empty() or note_of(with_tiles(column, result)) == note_of(column)
  claim is_rising(result)

  // A tile that the style asks for is left out only if it would have changed the note.
  claim if note_of(column) is some(note) {
    every it in wanted_tiles(column, note, style, scale) {
      result.has(it) or note_of(with_tiles(column, under(it.row, result) + [it])) != note
    }
  }

  note = note_of(column) else return []
  var offer = List<Suggestion>()
  wanted = wanted_tiles(column, note, style, scale)
  for done, suggestion in wanted {
    invariant every it in offer {
      every later in done..wanted.size { it.row < wanted[later].row }
    }

    invariant every it in wanted[..done] {
      offer.has(it) or note_of(with_tiles(column, under(it.row, offer) + [it])) != note
    }

    // Together with a stray tile, a new one could spell some other note.
    longer = offer + [suggestion]

    // It's above all that came before, so all of those are under it.
    prove under(suggestion.row, offer) == offer
    if note_of(with_tiles(column, longer)) == note { offer = longer }
  }

  offer
}

pub data OfferedTile { spot: Spot, tile: Tile }

// What's offered for the columns from `start` up to but not including `end`.
pub fn offers_between(
  mosaic: Mosaic,
  start: Int,
  end: Int,
  style: Style,
  scale: Scale,
) -> List<OfferedTile> {
  require 0 <= start <= end <= column_count
  claim result.size
    == mosaic.columns[start..end].sum(column => offer_for(column, style, scale).size)
  claim every it in result {
    start <= it.spot.column < end
      and any suggestion in offer_for(mosaic.columns[it.spot.column], style, scale) {
        suggestion.row == it.spot.row and suggestion.tile == it.tile
      }
  }

  claim every column in start..end {
    every it in offer_for(mosaic.columns[column], style, scale) {
      result.has(OfferedTile { spot: Spot { column, row: it.row }, tile: it.tile })
    }
  }

  var offered = List<OfferedTile>()
  for column in start..end {
    for it in offer_for(mosaic.columns[column], style, scale) {
      offered.push(OfferedTile { spot: Spot { column, row: it.row }, tile: it.tile })
    }
  }

  offered
}
