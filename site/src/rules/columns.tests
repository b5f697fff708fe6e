// Helpers for tests that need a column.
import ./mosaic { Brightness, Column, Tile, bare_column }
import ./pitch { Row }

pub fn column_of(tiles: [(Row, Brightness)]) -> Column {
  var column = bare_column()
  for (row, brightness) in tiles { column[row] = Tile { brightness, glaze: :gold } }
  column
}

pub fn bright_rows(rows: [Row]) -> Column { column_of(rows.map(row => (row, 5))) }
