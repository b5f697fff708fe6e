// The tiles on the floor of the pool.
import ./pitch { Row, row_count }
import ./scale { Scale }

pub const column_count = 64
pub const brightest = 5

pub type ColumnIndex = Int where 0 <= it < column_count
pub type Brightness = Int where 1 <= it <= brightest

// A glaze is only a color, and makes no difference to the sound.
pub type Glaze = gold | coral | lilac | aqua | jade

pub data Tile { brightness: Brightness, glaze: Glaze }

// The place for one tile.
pub data Spot { column: ColumnIndex, row: Row }

pub fn Spot.nearest(column: Int, row: Int) -> Spot {
  Spot { column: column.clamp(0, column_count - 1), row: row.clamp(0, row_count - 1) }
}

// Where a tile goes that's drawn here.
pub fn Spot.in_scale(self, scale: Scale) -> Spot {
  claim result.column == @column and result.row == scale.nearest(@row)

  Spot { column: @column, row: scale.nearest(@row) }
}

// A column from the bottom up, with none where the floor is bare.
pub type Column = List<Tile?> where it.size == row_count

pub fn bare_column() -> Column { List<Tile?>.filled(row_count, none) }

pub fn lit_count(column: Column) -> Int { column.count(tile => tile is not none) }

// A tone's amplitude, in hundredths of the loudest. Each step is at least 6 dB.
pub table loudness_of(brightness: Brightness) -> Int {
  1    => 3
  2    => 10
  3    => 25
  4    => 50
  else => 100
}

// A brighter tile is always louder, and even the dimmest is heard.
claim every dim: Brightness {
  every bright: Brightness {
    if dim < bright { 0 < loudness_of(dim) < loudness_of(bright) }
  }
}

pub type Mosaic { pub readonly columns: List<Column> }
  claim @columns.size == column_count

pub fn Mosaic.new() -> Mosaic { Mosaic { columns: List.filled(column_count, bare_column()) } }

pub fn Mosaic.of(tile_for: pure fn(Spot) -> Tile?) -> Mosaic {
  Mosaic {
    columns: List.filled_by(column_count, column => List.filled_by(row_count, row => tile_for(Spot {
      column,
      row,
    }))),
  }
}

pub fn Mosaic.tile_at(self, spot: Spot) -> Tile? { @columns[spot.column][spot.row] }

pub fn Mosaic.tile_count(self) -> Int { @columns.sum(lit_count) }

// Lays a tile, or lifts the one that's there if given none.
pub fn Mosaic.set(edit self, spot: Spot, tile: Tile?) {
  claim @tile_at(spot) == tile
  claim every other: Spot {
    other == spot or @tile_at(other) == (old self).tile_at(other)
  }

  @columns[spot.column][spot.row] = tile
}

// Outside the scale, a tile may have been lifted since, but none has been laid or altered.
pub spec fn keeps_to(scale: Scale, before: Mosaic, after: Mosaic) -> Bool {
  every spot: Spot {
    scale.has(spot.row)
      or after.tile_at(spot) is none
      or after.tile_at(spot) == before.tile_at(spot)
  }
}

// Lays a tile for each spot of a stroke, on the scale's nearest row. With none, it lifts the tiles
// on those very spots.
pub fn Mosaic.draw(edit self, spots: [Spot], tile: Tile?, scale: Scale) {
  claim keeps_to(scale, old self, self)
  claim every spot: Spot {
    is_reached = any drawn in spots {
      drawn.column == spot.column
        and spot.row == if tile is none { drawn.row } else { scale.nearest(drawn.row) }
    }

    @tile_at(spot) == if is_reached { tile } else { (old self).tile_at(spot) }
  }

  for spot in spots {
    @set(if tile is none { spot } else { spot.in_scale(scale) }, tile)
  }
}

pub fn Mosaic.set_column(edit self, index: ColumnIndex, take column: Column) {
  claim @columns == (old @columns).with_item_at(index, column)
  claim @tile_count() - lit_count(column)
    == (old self).tile_count() - lit_count((old @columns)[index])

  @columns[index] = column
}

// The spots on a straight line, with both ends and no gaps, since a quick pointer skips many.
pub fn spots_between(from: Spot, to: Spot) -> List<Spot> {
  steps = max((to.column - from.column).abs(), (to.row - from.row).abs())
  if steps == 0 { return [to] }
  List.filled_by(steps + 1, step => Spot {
    column: part_way(from.column, to.column, step, steps),
    row: part_way(from.row, to.row, step, steps),
  })
}

fn part_way(from: Int, to: Int, step: Int, steps: Int) -> Int {
  (from * (steps - step) + to * step + steps / 2) / steps
}
