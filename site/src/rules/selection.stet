// Tiles and drips that are held over the rest of a piece. A move changes only `shift`, and the
// piece is worked out afresh from that, so nothing that's covered or past a wall is lost on the
// way.
import ./area { Area, Shift, spot_at }
import ./mosaic { ColumnIndex, Mosaic, Spot, Tile, column_count }
import ./piece { Piece, most_drips }
import ./pitch { row_count }
import ./water { Drip }

part proofs/selection

pub data Entry { drip: Drip, is_held: Bool }

// `held` has the held tiles where they were picked up, which is in `source`, and `beneath` has the
// others. `schedule` has all the drips in order, as they are with no shift.
//
// `before` is the piece as it was before they were moved or laid. A copy may hold things that
// aren't in that, as after a Cut, and then `origin` is the piece that they came from.
pub type Selection {
  pub readonly source: Area,
  pub readonly shift: Shift,
  pub readonly held: Mosaic,
  pub readonly beneath: Mosaic,
  pub readonly schedule: List<Entry>,
  pub readonly before: Piece,
  origin: Piece? = none,
}
  // Some of the rectangle always stays in the pool.
  claim @source.allows(@shift)
  claim @schedule.size <= most_drips

  // Any tile that it may cover can be found in `before`.
  claim every spot: Spot {
    @beneath.tile_at(spot) is none or @beneath.tile_at(spot) == @before.mosaic.tile_at(spot)
  }

pub fn Selection.new(piece: Piece, area: Area, with_drips: Bool) -> Selection {
  claim result.makes(piece)

  Selection {
    source: area,
    shift: Shift {},
    held: Mosaic.of(spot => if area.has(spot) { piece.mosaic.tile_at(spot) } else { none }),
    beneath: Mosaic.of(spot => if area.has(spot) { none } else { piece.mosaic.tile_at(spot) }),
    schedule: piece.drips.map(drip => Entry { drip, is_held: with_drips and area.has(drip.spot) }),
    before: piece,
  }
}

// A copy of what's held, over all of `piece`. Its drips come too if they're wanted and all have
// room. Those past a wall need room as well, since they may come back.
pub fn Selection.copy_over(self, piece: Piece, shift: Shift, with_drips: Bool) -> Selection {
  require @source.allows(shift)
  claim result.source == @source and result.shift == shift
  claim result.held == @held and result.beneath == piece.mosaic and result.before == piece

  // The piece's own drips keep their numbers. The copy's follow in order, all of them or none.
  spec comes_with_drips = with_drips and piece.drips.size + @count().drips <= most_drips
  claim result.drips()
    == if comes_with_drips {
      piece.drips + @schedule.filter(it => it.is_held).filter_map(it => it.shifted(shift))
    } else {
      piece.drips
    }

  // Whatever it covers, deleting it gives back the piece.
  claim result.emptied().makes(piece)

  copies = @schedule.filter(it => it.is_held)
  var schedule = piece.drips.map(drip => Entry { drip, is_held: false })
  spec own = schedule
  prove own.filter_map(it => it.shifted(shift)) == piece.drips
  if with_drips and schedule.size + copies.size <= most_drips { schedule.extend(copies) }
  prove schedule.filter(it => not it.is_held) == own

  origin = if @lies_whole_in(piece) { none } else { some(@origin else @before) }
  Selection { ..self, shift, beneath: piece.mosaic, schedule, before: piece, origin }
}

// Whether `piece` has every held tile and drip, just where the selection has it. If so, keeping
// that piece keeps all that a copy could hide, and the copy needs no `origin`.
fn Selection.lies_whole_in(self, piece: Piece) -> Bool {
  not @is_past_wall()
    and Mosaic.of(spot => @held_tile_over(spot) else piece.mosaic.tile_at(spot)) == piece.mosaic
    and @schedule.all(
      it => not it.is_held or (it.shifted(@shift) is some(drip) and piece.drips.has(drip))
    )
}

// The selection once something else has changed the piece. Only a change of speed leaves it held.
pub fn Selection.after_change_to(self, piece: Piece) -> Selection? {
  if not @makes(piece) { return none }

  // `before` is to have the speed that the piece had when it was moved, so until then it follows.
  is_unmoved = piece.mosaic == @before.mosaic and piece.drips == @before.drips
  if is_unmoved { Selection { ..self, before: piece } } else { self }
}

// The shift that starts the rectangle at a column, on the rows where it is.
pub fn Selection.shift_to_column(self, column: ColumnIndex) -> Shift {
  Shift { ..@shift, columns: column - @source.left }
}

pub fn Selection.emptied(self) -> Selection {
  Selection { ..self, held: Mosaic(), schedule: @schedule.filter(it => not it.is_held) }
}

// The part of the rectangle that's in the pool.
pub fn Selection.area(self) -> Area { @source.shifted(@shift) }

// Goes as near to `shift` as leaves some of the rectangle in the pool.
pub fn Selection.moved_to(self, shift: Shift) -> Selection {
  Selection { ..self, shift: @source.nearest_allowed(shift) }
}

fn Selection.held_tile_over(self, spot: Spot) -> Tile? {
  @held.tile_at(try spot_at(spot.column - @shift.columns, spot.row - @shift.rows))
}

// The piece's tiles, with the selection where it is.
pub fn Selection.mosaic(self) -> Mosaic {
  Mosaic.of(spot => @held_tile_over(spot) else @beneath.tile_at(spot))
}

// Gives none for a held drip that's past a wall.
fn Entry.shifted(self, shift: Shift) -> Drip? {
  if not @is_held { return @drip }
  Drip {
    spot: try spot_at(@drip.spot.column + shift.columns, @drip.spot.row + shift.rows),
    falls_at: (@drip.falls_at + shift.columns).floor_mod(column_count),
    weight: @drip.weight,
  }
}

// The piece's drips, with the selection where it is.
pub fn Selection.drips(self) -> List<Drip> { @schedule.filter_map(it => it.shifted(@shift)) }

pub fn Selection.makes(self, piece: Piece) -> Bool {
  @mosaic() == piece.mosaic and @drips() == piece.drips
}

// Whether it holds the drip that has this index in `drips`.
pub fn Selection.holds_drip(self, index: Int) -> Bool {
  @schedule.filter(it => it.shifted(@shift) is not none).get(index)?.is_held == true
}

pub data Count { tiles: Int, drips: Int }

pub fn Selection.count(self) -> Count {
  Count { tiles: @held.tile_count(), drips: @schedule.count(it => it.is_held) }
}

pub fn Selection.count_past_wall(self) -> Count {
  Count {
    tiles: @held.tile_count() - Mosaic.of(spot => @held_tile_over(spot)).tile_count(),
    drips: @schedule.count(it => it.shifted(@shift) is none),
  }
}

fn Selection.is_past_wall(self) -> Bool { @count_past_wall() != Count { tiles: 0, drips: 0 } }

fn Selection.is_covering(self) -> Bool {
  showing =
    Mosaic.of(spot => if @held_tile_over(spot) is none { @beneath.tile_at(spot) } else { none })
  showing != @beneath
}

// The pieces that have whatever it's covering or has past a wall.
pub fn Selection.pieces_with_hidden(self) -> List<Piece> {
  // Each tile beneath is still in the pool, or else it's in one of these.
  claim every spot: Spot {
    tile = @beneath.tile_at(spot)
    tile is none
      or @mosaic().tile_at(spot) == tile
      or any piece in result { piece.mosaic.tile_at(spot) == tile }
  }

  if @is_past_wall() and @origin is some(origin) { return [@before, origin] }
  if @is_past_wall() or @is_covering() { [@before] } else { [] }
}
