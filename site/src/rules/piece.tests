import ./scale { every_row }

const drip = Drip { spot: Spot { column: 1, row: 2 }, falls_at: 3, weight: :light }

test "the thirteenth drip is refused until one is removed" {
  var piece = Piece()
  for falls_at in 0..12 { expect piece.add_drip(Drip { ..drip, falls_at }) }
  expect not piece.add_drip(drip)
  piece.remove_drip(0)
  expect piece.add_drip(drip)
  piece.replace_drip(1, Drip { ..drip, falls_at: 40 })
  expect piece.drips.map(it => Int(it.falls_at)) == [1, 40, 3, 4, 5, 6, 7, 8, 9, 10, 11, 3]
}

test "offers are taken only in the columns that were asked for" {
  var piece = Piece()
  for column in 0..4 {
    piece.mosaic.set(Spot { column, row: 4 }, Tile { brightness: 5, glaze: :jade })
  }

  piece.take_offers(1, 3, :fuller, every_row)
  expect piece.mosaic.columns[..4].map(column => column.count(it => it is not none)) == [1, 8, 8, 1]
  expect piece.mosaic.tile_at(Spot { column: 2, row: 16 }) == Tile { brightness: 4, glaze: :jade }
}
