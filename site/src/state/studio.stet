// The piece that's open, its selection and its history. Every change comes through here, but isn't
// a step of Undo, or saved, until gestures.stet finishes it.
import ../rules/area { Area, Shift }
import ../rules/draft { Draft }
import ../rules/examples { Example }
import ../rules/mosaic { Spot, Tile, column_count, keeps_to }
import ../rules/offer { Style }
import ../rules/piece { Piece }
import ../rules/selection { Selection }
import ./saved_piece
import ./tuning

pub var draft = saved_draft()

pub live piece = @draft.piece
pub live selection = @draft.selection
pub live can_undo = @draft.can_undo()
pub live can_redo = @draft.can_redo()

fn saved_draft() -> Draft { Draft(saved_piece.read() else Example.koi.piece()) }

// Starts again from the saved piece. The history goes, since Undo would erase another tab's work.
// The selection stays unless the tiles or the drips have changed.
pub fn reopen_saved() {
  held = @selection
  @draft = saved_draft()
  if held is some(it) { @draft.hold_again(it) }
}

// Changes the drips or the speed.
pub fn adjust(make_change: fn(edit Piece)) {
  claim identical(@draft.piece.mosaic, old @draft.piece.mosaic)

  @draft.adjust(make_change)
}

// Any tiles that these two lay keep to the scale.
pub fn draw(spots: [Spot], tile: Tile?) {
  claim keeps_to(tuning.scale, old @draft.piece.mosaic, @draft.piece.mosaic)

  @draft.draw(spots, tile, tuning.scale)
}

pub fn take_offers(start: Int, end: Int, style: Style) {
  require 0 <= start <= end <= column_count
  claim keeps_to(tuning.scale, old @draft.piece.mosaic, @draft.piece.mosaic)

  @draft.take_offers(start, end, style, tuning.scale)
}

pub fn replace_piece(other: Piece) { @draft.adjust_tiles(it => it = other) }

pub fn select(area: Area, with_drips: Bool) { @draft.select(area, with_drips) }

pub fn let_go() { @draft.let_go() }

pub fn move_selection(shift: Shift) { @draft.move_selection(shift) }

pub fn lay_copy(original: Selection, shift: Shift, with_drips: Bool) {
  require original.source.allows(shift)

  @draft.lay_copy(original, shift, with_drips)
}

pub fn delete_selection() { @draft.delete_selection() }

// These three are for gestures.stet, and return whether there's anything new to save.
pub fn finish_gesture() -> Bool { @draft.finish_gesture() }

pub fn step_back() -> Bool { @draft.step_back() }

pub fn step_forward() -> Bool { @draft.step_forward() }
