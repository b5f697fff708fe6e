// A piece as a short text, to keep in the browser or put in a link.
//
// A saved piece is "1.SPEED.TILES.DRIPS", as older links are, and a link is "2.SPEED.DRIPS.TILES".
// TILES goes along each row from the bottom, with a letter for each run of like spots, and the
// run's length after it if that's over 1. DRIPS has "COLUMN-ROW-TIME-WEIGHT" for each drip, with
// "_" between them.
import ./mosaic { ColumnIndex, Glaze, Mosaic, Spot, Tile, brightest, column_count }
import ./piece { Piece, Speed }
import ./pitch { Row, row_count }
import ./water { Drip, Weight }

const spot_count = column_count * row_count
const bare_letter: u8 = 'z'

fn spot_numbered(number: Int) -> Spot {
  Spot { column: number % column_count, row: number / column_count }
}

pub fn write(piece: Piece) -> Text {
  "1.{piece.speed}.{write_tiles(piece.mosaic)}.{write_drips(piece.drips)}"
}

// The tiles come last, since they have to fill the pool and so show any cut. They also never end in
// a full stop, which a chat app would leave out of the link.
pub fn write_link(piece: Piece) -> Text {
  "2.{piece.speed}.{write_drips(piece.drips)}.{write_tiles(piece.mosaic)}"
}

fn write_drips(drips: [Drip]) -> Text {
  drips.map(it => "{it.spot.column}-{it.spot.row}-{it.falls_at}-{it.weight.name}").join("_")
}

fn write_tiles(mosaic: Mosaic) -> Text {
  var code = "", start = 0
  for next in 1..=spot_count {
    tile = mosaic.tile_at(spot_numbered(start))
    if next < spot_count and mosaic.tile_at(spot_numbered(next)) == tile { continue }
    code.push(letter_of(tile))
    if next - start > 1 { code.add("{next - start}") }
    start = next
  }

  code
}

fn letter_of(spot: Tile?) -> u8 {
  tile = spot else return bare_letter
  'a' + u8(Int(tile.glaze) * brightest + tile.brightness - 1)
}

// Returns none for anything but a whole piece, as when a link has been cut short.
pub fn parse(code: Str) -> Piece? {
  claim never panics

  match code.split('.').list() {
    ["1", speed, tiles, drips] => parse_parts(speed, tiles, drips)
    ["2", speed, drips, tiles] => parse_parts(speed, tiles, drips)
    else => none
  }
}

fn parse_parts(speed: Str, tiles: Str, drips: Str) -> Piece? {
  var piece = Piece()
  piece.speed = try Speed.of(try speed.to_int())
  piece.mosaic = try parse_tiles(tiles)
  if drips.is_empty() { return piece }
  for drip in drips.split('_') {
    if not piece.add_drip(try parse_drip(drip)) { return none }
  }

  piece
}

const digits = ascii_set("0123456789")

fn parse_tiles(code: [u8]) -> Mosaic? {
  var mosaic = Mosaic(), filled = 0, at = 0
  while at < code.size {
    letter = code[at]
    end = code.skip(at + 1, digits)
    length = if end == at + 1 { 1 } else { try (try code[at + 1..end].utf8()).to_int() }
    if letter is not 'a'..='z' or not (1 <= length <= spot_count - filled) { return none }
    for number in filled..filled + length { mosaic.set(spot_numbered(number), tile_of(letter)) }
    filled += length
    at = end
  }

  if filled == spot_count { mosaic } else { none }
}

fn tile_of(letter: u8) -> Tile? {
  if letter == bare_letter { return none }
  number = Int(letter - 'a')
  Tile { brightness: number % brightest + 1, glaze: Glaze.all[number / brightest] }
}

fn parse_drip(code: Str) -> Drip? {
  [column, row, falls_at, weight] = code.split('-').list() else return none
  Drip {
    spot: Spot {
      column: try ColumnIndex.of(try column.to_int()),
      row: try Row.of(try row.to_int()),
    },
    falls_at: try ColumnIndex.of(try falls_at.to_int()),
    weight: try Weight.from_name(weight),
  }
}
