import ./examples { Example }
import ./mosaic { ColumnIndex }

// The slow model carries loose tiles and drips about, one move at a time.
data LooseTile { column: Int, row: Int, tile: Tile }
data LooseDrip { column: Int, row: Int, drip: Drip, is_held: Bool }

data Model {
  floor: Mosaic,
  tiles: List<LooseTile>,
  drips: List<LooseDrip>,
  spots: List<(Int, Int)>,
}

fn is_in_pool(column: Int, row: Int) -> Bool { 0 <= column < 64 and 0 <= row < 48 }

fn pick_up(piece: Piece, from: Spot, to: Spot, with_drips: Bool) -> Model {
  var model = Model { floor: piece.mosaic, tiles: [], drips: [], spots: [] }
  for column in min(from.column, to.column)..=max(from.column, to.column) {
    for row in min(from.row, to.row)..=max(from.row, to.row) {
      model.spots.push((column, row))
      tile = piece.mosaic.tile_at(Spot { column, row }) else continue
      model.tiles.push(LooseTile { column, row, tile })
      model.floor.set(Spot { column, row }, none)
    }
  }

  for drip in piece.drips {
    (column, row) = (Int(drip.spot.column), Int(drip.spot.row))
    is_held = with_drips and model.spots.has((column, row))
    model.drips.push(LooseDrip { column, row, drip, is_held })
  }

  model
}

// Returns false, and does nothing, if that would take all of the rectangle out of the pool.
fn Model.carry(edit self, right: Int, up: Int) -> Bool {
  spots = @spots.map(((column, row)) => (column + right, row + up))
  if not spots.any(((column, row)) => is_in_pool(column, row)) { return false }
  @spots = spots
  @tiles = @tiles.map(it => LooseTile { ..it, column: it.column + right, row: it.row + up })
  for edit it in @drips {
    if not it.is_held { continue }
    it.column += right
    it.row += up
    it.drip.falls_at = (it.drip.falls_at + right + 640) % 64
  }

  true
}

fn Model.piece(self) -> Piece {
  var piece = Piece()
  piece.mosaic = @floor
  for it in @tiles.filter(it => is_in_pool(it.column, it.row)) {
    piece.mosaic.set(Spot { column: it.column, row: it.row }, it.tile)
  }

  for it in @drips.filter(it => is_in_pool(it.column, it.row)) {
    piece.add_drip(Drip { ..it.drip, spot: Spot { column: it.column, row: it.row } })
  }

  piece
}

fn expect_alike(selection: Selection, model: Model) {
  piece = model.piece()
  expect selection.mosaic() == piece.mosaic and selection.drips() == piece.drips
  expect selection.count()
    == Count { tiles: model.tiles.size, drips: model.drips.count(it => it.is_held) }
  expect selection.count_past_wall() == Count {
    tiles: model.tiles.count(it => not is_in_pool(it.column, it.row)),
    drips: model.drips.size - piece.drips.size,
  }

  is_hiding = piece.mosaic.tile_count() < model.floor.tile_count() + model.tiles.size
    or piece.drips.size < model.drips.size
  expect selection.pieces_with_hidden().is_empty() == not is_hiding

  for index, it in model.drips.filter(it => is_in_pool(it.column, it.row)) {
    expect selection.holds_drip(index) == it.is_held
  }

  inside = model.spots.filter(((column, row)) => is_in_pool(column, row))
  area = selection.area()
  expect inside.first() == (Int(area.left), Int(area.bottom))
  expect inside.last() == (Int(area.right), Int(area.top))
}

type Distance = Int where -40 <= it <= 40
type Moves = List<(Distance, Distance)> where it.size <= 6

test "a selection moves as loose tiles and drips would" (
  example: Example,
  from: Spot,
  to: Spot,
  with_drips: Bool,
  moves: Moves,
) {
  piece = example.piece()
  var selection = Selection(piece, Area.between(from, to), with_drips)
  var model = pick_up(piece, from, to, with_drips)
  expect_alike(selection, model)
  for (columns, rows) in moves {
    shift = selection.shift.plus(Shift { columns, rows })
    expect selection.source.allows(shift) == model.carry(columns, rows)
    if selection.source.allows(shift) { selection = selection.moved_to(shift) }
    expect_alike(selection, model)
  }

  selection = selection.moved_to(Shift {})
  expect selection.mosaic() == piece.mosaic and selection.drips() == piece.drips
}

test "a move that's too far stops at the last column or row, and goes on along the wall" {
  var selection = Selection(Piece(), Area { left: 4, right: 7, bottom: 10, top: 12 }, true)
  selection = selection.moved_to(Shift { columns: -500, rows: 3 })
  expect selection.area() == Area { left: 0, right: 0, bottom: 13, top: 15 }
  selection = selection.moved_to(Shift { columns: 500, rows: 500 })
  expect selection.shift == Shift { columns: 59, rows: 37 }
  selection = selection.moved_to(Shift { columns: 1, rows: -500 })
  expect selection.shift == Shift { columns: 1, rows: -12 }
}

test "a copy covers the piece as loose tiles would, with all of its drips or none" (
  source: Example,
  target: Example,
  from: Spot,
  to: Spot,
  column: ColumnIndex,
  with_drips: Bool,
  move: (Distance, Distance),
) {
  original = Selection(source.piece(), Area.between(from, to), true)
  var pasted = original.copy_over(target.piece(), original.shift_to_column(column), with_drips)

  var model = pick_up(source.piece(), from, to, true)
  expect model.carry(column - min(from.column, to.column), 0)
  copies = model.drips.filter(it => it.is_held)
  model.floor = target.piece().mosaic
  model.drips = pick_up(target.piece(), from, to, false).drips
  if with_drips and model.drips.size + copies.size <= 12 { model.drips += copies }
  expect_alike(pasted, model)

  if model.carry(move.0, move.1) {
    pasted = pasted.moved_to(pasted.shift.plus(Shift { columns: move.0, rows: move.1 }))
  }

  expect_alike(pasted, model)
  expect pasted.emptied().makes(target.piece())
}

test "a twelfth drip has room and a thirteenth hasn't, even if it's past a wall" {
  var piece = Piece()
  for column in [0, 3] {
    piece.add_drip(Drip { spot: Spot { column, row: 0 }, falls_at: 0, weight: :light })
  }

  original = Selection(piece, Area { left: 0, right: 3, bottom: 0, top: 0 }, true)
  for _ in 0..8 { piece.add_drip(piece.drips[0]) }
  expect original.copy_over(piece, Shift { columns: 8 }, true).drips().size == 12
  piece.add_drip(piece.drips[0])
  expect original.copy_over(piece, Shift { columns: 62 }, true).drips() == piece.drips
}
