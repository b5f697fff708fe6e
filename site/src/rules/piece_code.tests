import ./examples { Example }

// People keep these in links, so the form mustn't change.
test "a code names each tile and drip" {
  piece = parse("1.12.z65e2uz3004.3-47-63-heavy_0-0-0-light") else panic("it's well formed")
  expect piece.speed == 12 and piece.mosaic.tile_count() == 3
  expect piece.mosaic.tile_at(Spot { column: 2, row: 1 }) == Tile { brightness: 5, glaze: :gold }
  expect piece.mosaic.tile_at(Spot { column: 3, row: 1 }) == Tile { brightness: 1, glaze: :jade }
  expect piece.drips[0] == Drip { spot: Spot { column: 3, row: 47 }, falls_at: 63, weight: :heavy }
  expect write(piece) == "1.12.z65e2uz3004.3-47-63-heavy_0-0-0-light"
  expect write_link(piece) == "2.12.3-47-63-heavy_0-0-0-light.z65e2uz3004"
}

fn altered(example: Example, tiles: [(Spot, Tile?)], drips: [Drip]) -> Piece {
  var piece = example.piece()
  for (spot, tile) in tiles { piece.mosaic.set(spot, tile) }
  for drip in drips { piece.add_drip(drip) }
  piece
}

test "a piece reads back as it was" (
  example: Example,
  tiles: List<(Spot, Tile?)>,
  drips: List<Drip>,
  speed: Speed,
) {
  var piece = altered(example, tiles, drips)
  piece.speed = speed
  expect parse(write(piece)) == piece
  expect parse(write_link(piece)) == piece
}

test "a link ends in a letter or a digit, and is refused wherever it's cut" (
  example: Example,
  tiles: List<(Spot, Tile?)>,
  drips: List<Drip>,
) {
  set_time_limit(2m)
  code = write_link(altered(example, tiles, drips))
  for size in 0..code.size { expect parse(code[..size]) is none }
  expect code[code.size - 1] is 'a'..='z' | '0'..='9'
}

test "a damaged code is refused" {
  code = each(
    "",
    "2.8.z3072.",
    "3.8..z3072",
    "1.8.z3071.",
    "1.8.z3073.",
    "1.8.z3072",
    "1.8.a0z3072.",
    "1.8.Z3072.",
    "1.8.z99999999999999999999.",
    "1.0.z3072.",
    "1.8.z3072.64-0-0-light",
    "1.8.z3072.0-48-0-light",
    "1.8.z3072.0-0-0-lig",
    "1.8.z3072.{List.filled(13, "0-0-0-light").join("_")}",
  )
  expect parse(code) is none
}

test "no text makes it panic" (tiles: Text, drips: Text) {
  _ = parse("1.8.{tiles}.{drips}")
  _ = parse("1.8.z3072.{drips}")
}
