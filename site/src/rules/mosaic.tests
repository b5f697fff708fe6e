test "a tile can be laid, replaced and lifted" {
  spot = Spot { column: 63, row: 47 }
  var mosaic = Mosaic()
  mosaic.set(spot, Tile { brightness: 2, glaze: :jade })
  mosaic.set(spot, Tile { brightness: 5, glaze: :gold })
  expect mosaic.tile_at(spot) == Tile { brightness: 5, glaze: :gold }
  expect mosaic.tile_count() == 1
  mosaic.set(spot, none)
  expect mosaic == Mosaic()
}

expect List.filled_by(brightest, i => loudness_of(i + 1)) == [3, 10, 25, 50, 100]

test "a line of spots joins its ends without a gap" (from: Spot, to: Spot) {
  spots = spots_between(from, to)
  expect spots.first() == from and spots.last() == to
  for i in 1..spots.size {
    across = (spots[i].column - spots[i - 1].column).abs()
    up = (spots[i].row - spots[i - 1].row).abs()
    expect max(across, up) == 1
  }
}
