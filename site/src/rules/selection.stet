// Tiles and drips that are held over the rest of a piece. A move changes only `shift`, and the
// piece is worked out afresh from that, so nothing that's covered or past a wall is lost on the
// way.
import ./area { Area, Shift, spot_at }
import ./mosaic { ColumnIndex, Mosaic, Spot, Tile, column_count }
import ./piece { Piece, most_drips }
import ./pitch { row_count }
import ./water { Drip }

part proofs/selection

pub data Entry { drip: Drip, is_held: Bool }

// `held` has the held tiles where they were picked up, which is in `source`, and `beneath` has the
// others. `schedule` has all the drips in order, as they are with no shift.
pub type Selection {
  pub readonly source: Area,
  pub readonly shift: Shift,
  pub readonly held: Mosaic,
  pub readonly beneath: Mosaic,
  pub readonly schedule: List<Entry>,
}
  // Some of the rectangle always stays in the pool.
  claim @source.allows(@shift)
  claim @schedule.size <= most_drips

pub fn Selection.new(piece: Piece, area: Area, with_drips: Bool) -> Selection {
  claim result.makes(piece)

  Selection {
    source: area,
    shift: Shift {},
    held: Mosaic.of(spot => if area.has(spot) { piece.mosaic.tile_at(spot) } else { none }),
    beneath: Mosaic.of(spot => if area.has(spot) { none } else { piece.mosaic.tile_at(spot) }),
    schedule: piece.drips.map(drip => Entry { drip, is_held: with_drips and area.has(drip.spot) }),
  }
}

// A copy of what's held, over all of `piece`. Its drips come too if they're wanted and all have
// room. Those past a wall need room as well, since they may come back.
pub fn Selection.copy_over(self, piece: Piece, shift: Shift, with_drips: Bool) -> Selection {
  require @source.allows(shift)
  claim result.source == @source and result.shift == shift
  claim result.held == @held and result.beneath == piece.mosaic

  // The piece's own drips keep their numbers. The copy's follow in order, all of them or none.
  spec comes_with_drips = with_drips and piece.drips.size + @count().drips <= most_drips
  claim result.drips()
    == if comes_with_drips {
      piece.drips + @schedule.filter(it => it.is_held).filter_map(it => it.shifted(shift))
    } else {
      piece.drips
    }

  // Whatever it covers, deleting it gives back the piece.
  claim result.emptied().makes(piece)

  copies = @schedule.filter(it => it.is_held)
  var schedule = piece.drips.map(drip => Entry { drip, is_held: false })
  if with_drips and schedule.size + copies.size <= most_drips { schedule.extend(copies) }
  Selection { source: @source, shift, held: @held, beneath: piece.mosaic, schedule }
}

// The shift that starts the rectangle at a column, on the rows where it is.
pub fn Selection.shift_to_column(self, column: ColumnIndex) -> Shift {
  Shift { ..@shift, columns: column - @source.left }
}

pub fn Selection.emptied(self) -> Selection {
  Selection { ..self, held: Mosaic(), schedule: @schedule.filter(it => not it.is_held) }
}

// The part of the rectangle that's in the pool.
pub fn Selection.area(self) -> Area { @source.shifted(@shift) }

// Goes as near to `shift` as leaves some of the rectangle in the pool.
pub fn Selection.moved_to(self, shift: Shift) -> Selection {
  Selection { ..self, shift: @source.nearest_allowed(shift) }
}

fn Selection.held_tile_over(self, spot: Spot) -> Tile? {
  @held.tile_at(try spot_at(spot.column - @shift.columns, spot.row - @shift.rows))
}

// The piece's tiles, with the selection where it is.
pub fn Selection.mosaic(self) -> Mosaic {
  Mosaic.of(spot => @held_tile_over(spot) else @beneath.tile_at(spot))
}

// Gives none for a held drip that's past a wall.
fn Entry.shifted(self, shift: Shift) -> Drip? {
  if not @is_held { return @drip }
  Drip {
    spot: try spot_at(@drip.spot.column + shift.columns, @drip.spot.row + shift.rows),
    falls_at: (@drip.falls_at + shift.columns).floor_mod(column_count),
    weight: @drip.weight,
  }
}

// The piece's drips, with the selection where it is.
pub fn Selection.drips(self) -> List<Drip> { @schedule.filter_map(it => it.shifted(@shift)) }

pub fn Selection.makes(self, piece: Piece) -> Bool {
  @mosaic() == piece.mosaic and @drips() == piece.drips
}

// Whether it holds the drip that has this index in `drips`.
pub fn Selection.holds_drip(self, index: Int) -> Bool {
  @schedule.filter(it => it.shifted(@shift) is not none).get(index)?.is_held == true
}

pub data Count { tiles: Int, drips: Int }

pub fn Selection.count(self) -> Count {
  Count { tiles: @held.tile_count(), drips: @schedule.count(it => it.is_held) }
}

pub fn Selection.count_past_wall(self) -> Count {
  Count {
    tiles: @held.tile_count() - Mosaic.of(spot => @held_tile_over(spot)).tile_count(),
    drips: @schedule.count(it => it.shifted(@shift) is none),
  }
}
