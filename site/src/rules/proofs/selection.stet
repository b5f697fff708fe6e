part of selection

// This says what a selection does to a piece, in terms of that piece alone.

// The tile that a rectangle picks up from a place, if any.
spec fn picked_up(piece: Piece, area: Area, column: Int, row: Int) -> Tile? {
  if area.left <= column <= area.right and area.bottom <= row <= area.top {
    piece.mosaic.columns[column][row]
  } else {
    none
  }
}

spec fn is_picked_up(drip: Drip, area: Area) -> Bool {
  area.left <= drip.spot.column <= area.right and area.bottom <= drip.spot.row <= area.top
}

// A drip that has been carried, or none if it's past a wall.
spec fn carried(drip: Drip, shift: Shift) -> Drip? {
  (column, row) = (drip.spot.column + shift.columns, drip.spot.row + shift.rows)
  if 0 <= column < column_count and 0 <= row < row_count {
    falls_at = (drip.falls_at + shift.columns).floor_mod(column_count)
    Drip { spot: Spot { column, row }, falls_at, weight: drip.weight }
  } else {
    none
  }
}

// The piece depends on where the selection is, and never on how it got there.
pub proof fn forgets_the_way(selection: Selection, detour: Shift, shift: Shift) {
  claim identical(selection.moved_to(detour).moved_to(shift), selection.moved_to(shift))
}

pub proof fn comes_back(piece: Piece, area: Area, with_drips: Bool, detour: Shift) {
  claim Selection(piece, area, with_drips).moved_to(detour).moved_to(Shift {}).makes(piece)
}

// Whatever a move hides, what's kept for it is the very piece that was selected.
pub proof fn keeps_what_was_selected(piece: Piece, area: Area, with_drips: Bool, shift: Shift) {
  spec kept = Selection(piece, area, with_drips).moved_to(shift).pieces_with_hidden()
  claim kept.is_empty() or kept == [piece]
}

pub proof fn moves_tiles(piece: Piece, area: Area, with_drips: Bool, shift: Shift, spot: Spot) {
  require area.allows(shift)

  spec now = Selection(piece, area, with_drips).moved_to(shift).mosaic().tile_at(spot)
  spec taken = picked_up(piece, area, spot.column, spot.row)
  spec brought = picked_up(piece, area, spot.column - shift.columns, spot.row - shift.rows)
  claim if brought is not none { now == brought } else if taken is not none { now is none }

  // No tile changes but where the held ones began and where they now lie.
  claim if brought is none and taken is none { now == piece.mosaic.tile_at(spot) }
}

pub proof fn moves_drips(piece: Piece, area: Area, with_drips: Bool, shift: Shift) {
  require area.allows(shift)

  spec now = Selection(piece, area, with_drips).moved_to(shift).drips()
  claim now == piece.drips.filter_map(drip => {
    if with_drips and is_picked_up(drip, area) { carried(drip, shift) } else { some(drip) }
  })

  // No drip that isn't held is changed or lost.
  claim every drip in piece.drips { (with_drips and is_picked_up(drip, area)) or now.has(drip) }

  carries_each(piece.drips, area, with_drips, shift)
}

proof fn carries_each(drips: [Drip], area: Area, with_drips: Bool, shift: Shift) {
  claim drips
      .map(drip => Entry { drip, is_held: with_drips and area.has(drip.spot) })
      .filter_map(it => it.shifted(shift))
    == drips.filter_map(drip => {
      if with_drips and is_picked_up(drip, area) { carried(drip, shift) } else { some(drip) }
    })

  if drips.size > 0 {
    carries_each(drips[..drips.size - 1], area, with_drips, shift)
  }
}
