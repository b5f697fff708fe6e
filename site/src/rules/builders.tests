// Helpers that build a column, a mosaic or a piece for a test.
import ./mosaic { Brightness, Column, Mosaic, Spot, Tile, bare_column, column_count }
import ./piece { Piece, Speed }
import ./pitch { Row, row_count }
import ./water { Drip }

pub fn column_of(tiles: [(Row, Brightness)]) -> Column {
  var column = bare_column()
  for (row, brightness) in tiles { column[row] = Tile { brightness, glaze: :gold } }
  column
}

pub fn bright_rows(rows: [Row]) -> Column { column_of(rows.map(row => (row, 5))) }

// It has the brightest tile wherever `is_lit` says so of a column and a row.
pub fn mosaic_where(is_lit: fn(Int, Int) -> Bool) -> Mosaic {
  var mosaic = Mosaic()
  for column in 0..column_count {
    for row in 0..row_count {
      if is_lit(column, row) {
        mosaic.set(Spot { column, row }, Tile { brightness: 5, glaze: :gold })
      }
    }
  }

  mosaic
}

// One flat tone, all the way across.
pub fn held_on(row: Int) -> Mosaic { mosaic_where((_, it) => it == row) }

pub fn piece_of(mosaic: Mosaic, drips: [Drip] = [], speed: Speed = 8) -> Piece {
  var piece = Piece()
  piece.mosaic = mosaic
  piece.speed = speed
  for drip in drips { piece.add_drip(drip) }
  piece
}
