import ./mosaic { Spot, Tile }
import ./piece { Speed }

// With few spots and speeds, a change often puts back what was there.
type Place = Int where 0 <= it < 2
type Pace = Speed where 7 <= it <= 8
type Step = lay(Place) | lift(Place) | pace(Pace) | finish | back | forward

fn apply(edit piece: Piece, step: Step) {
  match step {
    :lay(row) => piece.mosaic.set(Spot { column: 0, row }, Tile { brightness: 5, glaze: :gold })
    :lift(row) => piece.mosaic.set(Spot { column: 0, row }, none)
    :pace(speed) => piece.speed = speed
    else => {}
  }
}

test "Undo and Redo walk a plain list of versions, and each new one is saved" (steps: List<Step>) {
  var draft = Draft(Piece()), saved = Piece()
  var versions: List<Piece> = [Piece()], at = 0, piece = Piece()
  for step in steps {
    var should_save = false
    match step {
      :lay(_) | :lift(_) => draft.adjust_tiles(it => apply(edit it, step))
      :pace(speed) => draft.adjust(it => it.speed = speed)
      :finish => should_save = draft.finish_gesture()
      :back => should_save = draft.step_back()
      :forward => should_save = draft.step_forward()
    }

    if should_save { saved = draft.piece }

    apply(edit piece, step)
    if step is :finish | :back | :forward {
      if piece != versions[at] {
        versions = versions[..=at] + [piece]
        at += 1
      }

      if step == :back { at = max(at - 1, 0) }
      if step == :forward { at = min(at + 1, versions.size - 1) }
      piece = versions[at]
    }

    expect draft.piece == piece and saved == versions[at]
    expect draft.can_undo() == (at > 0) and draft.can_redo() == (at + 1 < versions.size)
  }
}
