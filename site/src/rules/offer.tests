import ./builders { bright_rows, column_of }
import ./mosaic { Glaze }
import ./scale { every_row }

fn offered(column: Column, style: Style, within: Scale = every_row) -> List<(Int, Int)> {
  offer_for(column, style, within).map(it => (Int(it.row), Int(it.tile.brightness)))
}

test "a lone A3 is offered its next seven harmonics, growing dimmer" {
  expect offered(bright_rows([4]), :fuller)
    == [(16, 4), (23, 3), (28, 3), (32, 3), (35, 2), (38, 2), (40, 2)]
}

test "a vowel is brightest on the harmonics nearest its formants" {
  // At 220 Hz, those of "ah" are the fourth and the sixth, and those of "ee" the first and the
  // 11th.
  expect offered(bright_rows([4]), :ah) == [(16, 2), (23, 3), (28, 5), (32, 3), (35, 4)]
  expect offered(bright_rows([4]), :ee) == [(16, 4), (23, 2), (44, 2), (46, 4), (47, 2)]
}

test "a missing note is offered its own row, unless that's under the pool" {
  expect offered(bright_rows([16, 23, 28]), :fuller).first() == (4, 5)
  expect offered(bright_rows([0, 7, 12]), :fuller).first() == (16, 3)
}

test "nothing is offered without a note, or above the pool" (style: Style) {
  expect offered(bright_rows([]), style).is_empty()
  expect offered(bright_rows([4, 5]), style).is_empty()
  expect offered(bright_rows([40]), style).is_empty()
}

test "the tile that would turn a note into the octave below is left out" {
  // With row 16 lit as well, these would be harmonics 2, 3, 4, 5, 6, 8 and 10 of row 4.
  column = bright_rows([23, 28, 32, 35, 40, 44])
  expect note_of(column) == 16
  expect offered(column, :fuller) == [(47, 2)]
}

test "any lone tile with room for an overtone is offered one, and only once" (
  brightness: Brightness,
) {
  column = column_of([(each(0..36), brightness)])
  style = each(Style.fuller, Style.ah, Style.eh, Style.ee, Style.oh, Style.oo)
  offer = offer_for(column, style, every_row)
  expect not offer.is_empty() and offer.all(it => it.tile.brightness <= brightness)
  expect offer_for(with_tiles(column, offer), style, every_row).is_empty()
}

test "every vowel has its own rows" {
  // The harmonics of A3 that are nearest their formants are 3 and 9, 2 and 4, and 1, 2 and 3.
  expect offered(bright_rows([4]), :eh) == [(16, 4), (23, 5), (28, 2), (40, 2), (42, 4), (44, 2)]
  expect offered(bright_rows([4]), :oh) == [(16, 5), (23, 4), (28, 4), (32, 2)]
  expect offered(bright_rows([4]), :oo) == [(16, 5), (23, 4), (28, 2)]
}

test "an offer takes after the note's brightest tile, and not a stray one" (glaze: Glaze) {
  var column = column_of([(4, 3), (23, 3)])
  column[16] = Tile { brightness: 4, glaze }
  column[10] = Tile { brightness: 5, glaze: :lilac }
  offer = offer_for(column, :fuller, every_row)
  expect offer.map(it => Int(it.tile.brightness)) == [2, 2, 1, 1, 1]
  expect offer.all(it => it.tile.glaze == glaze)
}

test "an overtone that's outside the scale is left out, and the others are as they were" {
  // The fifth harmonic of A3 is C♯6, on row 32, and the seventh is G6, on row 38.
  expect offered(bright_rows([4]), :fuller, within: Scale { mode: :minor, key: 9 })
    == [(16, 4), (23, 3), (28, 3), (35, 2), (38, 2), (40, 2)]
  expect offered(bright_rows([4]), :fuller, within: Scale { mode: :major, key: 9 })
    == [(16, 4), (23, 3), (28, 3), (32, 3), (35, 2), (40, 2)]
}

test "a lone tile is offered just those of its usual tiles that are in the scale" (
  row: Row,
  style: Style,
  within: Scale,
) {
  column = bright_rows([row])
  expect offer_for(column, style, within)
    == offer_for(column, style, every_row).filter(it => within.has(it.row))
}
