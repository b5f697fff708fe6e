// A rectangle of the floor, and how far it can be moved.
import ./mosaic { ColumnIndex, Spot, column_count }
import ./pitch { Row, row_count }

// It includes all four of its edges.
pub data Area { left: ColumnIndex, right: ColumnIndex, bottom: Row, top: Row }
  where left <= right and bottom <= top

pub const whole_pool = Area { left: 0, right: column_count - 1, bottom: 0, top: row_count - 1 }

// A move to the right and up.
pub data Shift { columns: Int = 0, rows: Int = 0 }

pub fn Shift.plus(self, other: Shift) -> Shift {
  Shift { columns: @columns + other.columns, rows: @rows + other.rows }
}

// Gives none for a place that's past a wall.
pub fn spot_at(column: Int, row: Int) -> Spot? {
  Spot { column: try ColumnIndex.of(column), row: try Row.of(row) }
}

pub fn Area.between(corner: Spot, opposite: Spot) -> Area {
  Area {
    left: min(corner.column, opposite.column),
    right: max(corner.column, opposite.column),
    bottom: min(corner.row, opposite.row),
    top: max(corner.row, opposite.row),
  }
}

pub fn Area.width(self) -> Int { @right - @left + 1 }

pub fn Area.height(self) -> Int { @top - @bottom + 1 }

pub fn Area.has(self, spot: Spot) -> Bool {
  @left <= spot.column <= @right and @bottom <= spot.row <= @top
}

// Gives none unless the spot is a corner.
pub fn Area.corner_opposite(self, spot: Spot) -> Spot? {
  if spot.column != @left and spot.column != @right { return none }
  if spot.row != @bottom and spot.row != @top { return none }
  Spot { column: @left + @right - spot.column, row: @bottom + @top - spot.row }
}

// Whether some of it would still be in the pool.
pub fn Area.allows(self, shift: Shift) -> Bool {
  -@right <= shift.columns < column_count - @left and -@top <= shift.rows < row_count - @bottom
}

pub fn Area.nearest_allowed(self, shift: Shift) -> Shift {
  claim @allows(result)
  claim if @allows(shift) { result == shift }

  Shift {
    columns: shift.columns.clamp(-@right, column_count - 1 - @left),
    rows: shift.rows.clamp(-@top, row_count - 1 - @bottom),
  }
}

// The part that's in the pool after a move.
pub fn Area.shifted(self, shift: Shift) -> Area {
  require @allows(shift)
  claim every spot: Spot {
    result.has(spot)
      == (@left <= spot.column - shift.columns <= @right
        and @bottom <= spot.row - shift.rows <= @top)
  }

  Area.between(
    Spot.nearest(@left + shift.columns, @bottom + shift.rows),
    Spot.nearest(@right + shift.columns, @top + shift.rows),
  )
}
