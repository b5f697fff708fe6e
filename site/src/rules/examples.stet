// The pieces that the page comes with.
import ./mosaic { Brightness, Glaze, Mosaic, Spot, Tile }
import ./offer { Style }
import ./piece { Piece }
import ./pitch { Harmonic, Row, row_of }
import ./scale { every_row }
import ./water { Drip, Weight }

pub table Example | title: Str        | about: Str {
  koi             | "Koi pond"        | "A fish over a slow tune"
  choir           | "Five vowels"     | "Overtones that sing"
  rain            | "Rain on a chord" | "Flat tones and twelve drips"
  tune            | "Bare tune"       | "Waiting for its overtones"
  empty           | "Empty pool"      | "Start from nothing"
}

pub fn Example.piece(self) -> Piece {
  match self {
    :koi => koi_pond()
    :choir => five_vowels()
    :rain => rain_on_a_chord()
    :tune => bare_tune()
    :empty => Piece()
  }
}

// In a drawing, 1 to 5 are brightnesses of its first glaze, and a to e those of its second.
// The koi is brightest on the rows of the tune's scale, so that it shimmers in tune.
const koi = """
  ...................aaaa...............
  cb...............abbbbbba.............
  abba............aaaa22222222..........
  .aabba.......2222222bbbbbb22222.......
  ..abccb...2233333333ccccccc3333332....
  ...aaab22222bbb222222bbbbb222222.222..
  ....abc3333ccccc333444ccc444444333332.
  ....aab22222bbb222222222222bb22222222.
  ...abcc2333333333333333333cccc333332..
  ..aabba...2222222222222222bbb22222....
  .aabba.......111222222222222221.......
  bccb.........bcb......bccb............
  aa..........aaa......aaaa.............
  ....................bccb..............
  ...................aaa................
  """

const bubbles = """
  ........22..
  .......2..2.
  .......2..2.
  ........22..
  ............
  ....2.......
  ...2.2......
  ....2.......
  ............
  ..........3.
  .3..........
  ............
  ............
  3...........
  """

const minnow = """
  1..222.
  122332a
  1..222.
  """

fn koi_pond() -> Piece {
  var piece = Piece()
  tune = [
    (0, 6), (4, 4), (7, 6), (9, 4), (7, 4), (2, 8), (4, 6), (2, 4), (0, 6), (2, 4), (7, 4), (0, 8),
  ]
  lay_tune(edit piece.mosaic, tune, 1, Tile { brightness: 5, glaze: :jade })
  lay_tune(edit piece.mosaic, tune, 2, Tile { brightness: 4, glaze: :aqua })
  lay_tune(edit piece.mosaic, tune, 3, Tile { brightness: 3, glaze: :aqua })
  draw(edit piece.mosaic, koi, Spot { column: 11, row: 44 }, :coral, :gold)
  draw(edit piece.mosaic, bubbles, Spot { column: 50, row: 46 }, :aqua, :aqua)
  draw(edit piece.mosaic, minnow, Spot { column: 2, row: 32 }, :lilac, :lilac)
  piece.speed = 6
  piece.add_drip(drip(16, 20, 8, :medium))
  piece.add_drip(drip(42, 22, 30, :heavy))
  piece.add_drip(drip(59, 10, 52, :light))
  piece
}

fn five_vowels() -> Piece {
  var piece = Piece()
  verses: List<(Style, Glaze, Row)> = [
    (:oo, :lilac, 0), (:oh, :aqua, 4), (:ah, :gold, 7), (:eh, :coral, 4), (:ee, :jade, 2),
    (:ah, :gold, 0),
  ]
  for i, (style, glaze, row) in verses {
    (start, end) = (i * 10, if i == 5 { 63 } else { i * 10 + 9 })
    hold(edit piece.mosaic, row, start, end, Tile { brightness: 5, glaze })
    piece.take_offers(start, end, style, every_row)
  }

  piece.speed = 9
  for i in 0..4 { piece.add_drip(drip(i * 15 + 9, 20, i * 15 + 1, :light)) }
  piece
}

fn rain_on_a_chord() -> Piece {
  var piece = Piece()
  chord: List<(Harmonic, Brightness, Glaze)> = [
    (1, 5, :lilac), (2, 4, :lilac), (3, 4, :aqua), (4, 3, :aqua), (5, 3, :jade), (6, 3, :jade),
    (8, 2, :gold), (9, 2, :gold), (12, 2, :coral),
  ]
  for (harmonic, brightness, glaze) in chord {
    hold(edit piece.mosaic, row_of(4, harmonic) else continue, 0, 64, Tile { brightness, glaze })
  }

  // The remainders scatter the drips, a little ahead of the line.
  for i in 0..12 {
    falls_at = 8 + i * 4
    (column, row) = (falls_at + 3 + i * 5 % 7, 6 + i * 17 % 38)
    piece.add_drip(drip(column, row, falls_at, Weight.all[i % 5 / 2]))
  }

  piece
}

// A line of "Ode to Joy".
fn bare_tune() -> Piece {
  var piece = Piece()
  gold = Tile { brightness: 5, glaze: :gold }
  for beat, row in [6, 6, 7, 9, 9, 7, 6, 4, 2, 2, 4, 6] {
    hold(edit piece.mosaic, row, beat * 4, beat * 4 + 3, gold)
  }

  hold(edit piece.mosaic, 4, 48, 53, gold)
  hold(edit piece.mosaic, 2, 54, 55, gold)
  hold(edit piece.mosaic, 2, 56, 62, gold)
  piece
}

fn drip(column: Int, row: Int, falls_at: Int, weight: Weight) -> Drip {
  Drip { spot: Spot { column, row }, falls_at, weight }
}

fn hold(edit mosaic: Mosaic, row: Row, start: Int, end: Int, tile: Tile) {
  for column in start..end { mosaic.set(Spot { column, row }, tile) }
}

// Lays one harmonic of each note in a tune, which is a list of rows and their lengths.
fn lay_tune(edit mosaic: Mosaic, tune: [(Int, Int)], harmonic: Harmonic, tile: Tile) {
  var start = 0
  for (note, length) in tune {
    if row_of(note, harmonic) is some(row) { hold(edit mosaic, row, start, start + length, tile) }
    start += length
  }
}

fn draw(edit mosaic: Mosaic, drawing: Str, top_left: Spot, first: Glaze, second: Glaze) {
  for down, line in drawing.lines() {
    for right, mark in line.bytes {
      tile = match mark {
        '1'..='5' => Tile { brightness: Int(mark - '0'), glaze: first }
        'a'..='e' => Tile { brightness: Int(mark - 'a') + 1, glaze: second }
        else => continue
      }

      mosaic.set(Spot { column: top_left.column + right, row: top_left.row - down }, tile)
    }
  }
}

test "every example but the empty pool has tiles" (example: Example) {
  expect (example.piece().mosaic.tile_count() == 0) == (example == :empty)
}
