// All that an artist makes: the tiles, the drips, and how fast the line moves.
import ./harmony { note_of }
import ./mosaic { Mosaic, Spot, Tile, column_count, keeps_to }
import ./offer { Style, offer_for, offers_between, with_tiles }
import ./scale { Scale }
import ./water { Drip }

pub const most_drips = 12
pub const slowest = 3
pub const fastest = 16

// In columns a second.
pub type Speed = Int where slowest <= it <= fastest

pub type Piece { pub mosaic: Mosaic, pub readonly drips: List<Drip>, pub speed: Speed }
  claim @drips.size <= most_drips

pub fn Piece.new() -> Piece { Piece { mosaic: Mosaic(), drips: [], speed: 8 } }

// A marker reaches a tile each way.
spec fn reaches(drip: Drip, spot: Spot) -> Bool {
  -1 <= drip.spot.column - spot.column <= 1 and -1 <= drip.spot.row - spot.row <= 1
}

// Which drip's marker is at a spot, if any. `chosen` is the one that's being worked on.
pub fn Piece.drip_near(self, spot: Spot, chosen: Int) -> Int? {
  claim if result is some(index) {
    0 <= index < @drips.size and reaches(@drips[index], spot)
  } else {
    every drip in @drips { not reaches(drip, spot) }
  }

  // A drip that's right on the spot never loses to a neighbor, nor the chosen one to any other.
  claim if any drip in @drips { drip.spot == spot } {
    result is some(index) and @drips[index].spot == spot
  }

  claim if @drips.get(chosen)?.spot == spot { result == chosen }

  if @drips.get(chosen)?.spot == spot { return chosen }
  if @drips.find_last_where(drip => drip.spot == spot) is some(index) { return index }
  @drips.find_last_where(
    drip => (drip.spot.column - spot.column).abs() <= 1 and (drip.spot.row - spot.row).abs() <= 1
  )
}

// Returns false if the schedule is full.
pub fn Piece.add_drip(edit self, drip: Drip) -> ignorable Bool {
  claim result == (old @drips.size < most_drips)
  claim @drips == if result { old @drips + [drip] } else { old @drips }
  claim identical(@mosaic, old @mosaic)

  if @drips.size == most_drips { return false }
  @drips.push(drip)
  true
}

pub fn Piece.replace_drip(edit self, index: Int, drip: Drip) {
  require 0 <= index < @drips.size
  claim @drips == (old @drips).with_item_at(index, drip)
  claim identical(@mosaic, old @mosaic)

  @drips[index] = drip
}

pub fn Piece.remove_drip(edit self, index: Int) {
  require 0 <= index < @drips.size
  claim @drips == (old @drips).without(index)
  claim identical(@mosaic, old @mosaic)

  _ = @drips.remove(index)
}

pub fn Piece.set_drips(edit self, take drips: List<Drip>) {
  require drips.size <= most_drips

  @drips = drips
}

// Lays the tiles that are offered for the columns from `start` up to but not including `end`.
pub fn Piece.take_offers(edit self, start: Int, end: Int, style: Style, scale: Scale) {
  require 0 <= start <= end <= column_count
  claim every i, column in old @mosaic.columns {
    @mosaic.columns[i]
      == if start <= i < end { with_tiles(column, offer_for(column, style, scale)) } else { column }
  }

  // It lays just the tiles that were outlined, each on a bare spot, and as many as were counted.
  spec offered = offers_between(old @mosaic, start, end, style, scale)
  claim every it in offered {
    (old @mosaic).tile_at(it.spot) is none and @mosaic.tile_at(it.spot) == it.tile
  }

  claim every spot: Spot {
    @mosaic.tile_at(spot) == (old @mosaic).tile_at(spot) or any it in offered { it.spot == spot }
  }

  claim @mosaic.tile_count() == (old @mosaic).tile_count() + offered.size
  claim identical(self, Piece { ..old self, mosaic: @mosaic })
  claim keeps_to(scale, old @mosaic, @mosaic)

  for i in start..end {
    invariant @mosaic.tile_count()
      == (old @mosaic).tile_count()
        + (old @mosaic).columns[start..i].sum(column => offer_for(column, style, scale).size)

    column = @mosaic.columns[i]
    @mosaic.set_column(i, with_tiles(column, offer_for(column, style, scale)))
  }

  // A spot that changed was suggested for its column, and so it's among those offered.
  prove every spot: Spot {
    if @mosaic.tile_at(spot) != (old @mosaic).tile_at(spot) {
      start <= spot.column < end
        and any it in offer_for((old @mosaic).columns[spot.column], style, scale) {
          it.row == spot.row
        }
    }
  }
}
