// How the floor would look with no water over it.
import ./colors { Color, color_of, mix }
import ./mosaic { Mosaic, Spot, Tile, column_count }
import ./offer { OfferedTile }
import ./pitch { row_count }
import ./scale { Scale, every_row }

const bare_color: Color = 0x0b2536
const outside_scale_color: Color = 0x01060b

// An outlined spot is bare, but has a tile on offer.
pub type Kind = bare | lit | outlined

pub data Face { color: Color, kind: Kind = :bare }

// The face of every spot, a column at a time.
pub data Floor { faces: List<Face> } where faces.size == column_count * row_count

pub spec fn kind_at(spot: Spot, mosaic: Mosaic, outlines: [OfferedTile]) -> Kind {
  if any it in outlines { it.spot == spot } {
    :outlined
  } else if mosaic.tile_at(spot) is none {
    :bare
  } else {
    :lit
  }
}

pub fn Floor.of(mosaic: Mosaic, outlines: [OfferedTile] = [], scale: Scale = every_row) -> Floor {
  // Just the offered spots are outlined, and any other is lit just if it has a tile.
  claim every spot: Spot {
    result.face_at(spot.column, spot.row).kind == kind_at(spot, mosaic, outlines)
  }

  bare_colors =
    List.filled_by(row_count, row => if scale.has(row) { bare_color } else { outside_scale_color })
  var faces =
    List.filled_by(column_count * row_count, i => face_of(mosaic, i, bare_colors[i % row_count]))
  for it in outlines {
    color = color_of(Tile { ..it.tile, brightness: 4 })
    faces[it.spot.column * row_count + it.spot.row] = Face { color, kind: :outlined }
  }

  Floor { faces }
}

pub fn Floor.face_at(self, column: Int, row: Int) -> Face { @faces[column * row_count + row] }

fn face_of(mosaic: Mosaic, index: Int, if_bare: Color) -> Face {
  // No two tiles come out of the kiln quite alike. This looks random, and is from 0 to 15.
  unevenness = u8((index * index * 7919 + index * 104_729) % 211 % 16)
  match mosaic.tile_at(Spot { column: index / row_count, row: index % row_count }) {
    some(tile) => Face { color: mix(color_of(tile), 0, unevenness), kind: :lit }
    none => Face { color: mix(if_bare, 0, unevenness * 5) }
  }
}
