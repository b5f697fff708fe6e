// The piece that's being worked on, and the steps that led to it.
import extra/undo
import ./area { Area, Shift }
import ./mosaic { Spot, Tile, column_count, keeps_to }
import ./offer { Style }
import ./piece { Piece }
import ./scale { Scale }
import ./selection { Selection }

// `before_gesture` is the piece as it was before a gesture that's still under way.
pub type Draft {
  pub readonly piece: Piece,
  pub readonly selection: Selection? = none,
  history: undo.History<Piece>,
  before_gesture: Piece? = none,
}
  // While a selection is held, it alone says what the piece's tiles and drips are.
  claim if @selection is some(held) { held.makes(@piece) }

  // Nothing else changes a tile, whatever it's given to do. app.stet says who may call these.
  claim every method except [
    adjust_tiles,
    draw,
    take_offers,
    step_back,
    step_forward,
    move_selection,
    lay_copy,
    delete_selection,
    hold,
  ] { identical(@piece.mosaic, old @piece.mosaic) }

pub fn Draft.new(take piece: Piece) -> Draft {
  Draft { piece, history: undo.History<Piece>.new(max_steps: 200) }
}

pub fn Draft.can_undo(self) -> Bool { @history.can_undo() }

pub fn Draft.can_redo(self) -> Bool { @history.can_redo() }

// Makes one of a gesture's changes. Undo takes back all of them, up to `finish_gesture`, at once.
pub fn Draft.adjust(edit self, make_change: fn(edit Piece)) {
  @begin_gesture()
  make_change(edit @piece)
  @selection = @selection?.after_change_to(@piece)
}

// The same, for a change that may touch the tiles.
pub fn Draft.adjust_tiles(edit self, make_change: fn(edit Piece)) {
  @let_go()
  @begin_gesture()
  make_change(edit @piece)
}

// These two are the only ways to make a new tile. Each is one of a gesture's changes.
pub fn Draft.draw(edit self, spots: [Spot], tile: Tile?, scale: Scale) {
  claim keeps_to(scale, old @piece.mosaic, @piece.mosaic)

  @adjust_tiles(piece => piece.mosaic.draw(spots, tile, scale))
}

pub fn Draft.take_offers(edit self, start: Int, end: Int, style: Style, scale: Scale) {
  require 0 <= start <= end <= column_count
  claim keeps_to(scale, old @piece.mosaic, @piece.mosaic)

  @adjust_tiles(piece => piece.take_offers(start, end, style, scale))
}

fn Draft.begin_gesture(edit self) {
  if @before_gesture is none { @before_gesture = @piece }
}

// Returns whether the gesture changed the piece.
pub fn Draft.finish_gesture(edit self) -> Bool {
  before = @before_gesture.take() else return false
  if before == @piece { return false }
  @history.record(before)
  true
}

// These two finish any gesture first, and return whether there's anything new to save.
pub fn Draft.step_back(edit self) -> Bool {
  @let_go()
  has_changed = @finish_gesture()
  @history.undo(edit @piece) or has_changed
}

pub fn Draft.step_forward(edit self) -> Bool {
  @let_go()
  has_changed = @finish_gesture()
  @history.redo(edit @piece) or has_changed
}

pub fn Draft.select(edit self, area: Area, with_drips: Bool) {
  claim identical(self, Draft { ..old self, selection: Selection(@piece, area, with_drips) })

  @selection = Selection(@piece, area, with_drips)
}

pub fn Draft.let_go(edit self) {
  claim identical(self, Draft { ..old self, selection: none })

  @selection = none
}

// Holds a selection from an earlier draft, unless the tiles or the drips have changed since.
pub fn Draft.hold_again(edit self, selection: Selection) {
  @selection = selection.after_change_to(@piece)
}

// Each of these three is one of a gesture's changes.
pub fn Draft.move_selection(edit self, shift: Shift) {
  claim @selection == (old @selection)?.moved_to(shift)
  claim @piece.speed == old @piece.speed
  claim if @selection is none { identical(self, old self) }

  @hold(@selection?.moved_to(shift) else return)
}

pub fn Draft.lay_copy(edit self, original: Selection, shift: Shift, with_drips: Bool) {
  require original.source.allows(shift)
  claim @selection == original.copy_over(old @piece, shift, with_drips)

  @hold(original.copy_over(@piece, shift, with_drips))
}

pub fn Draft.delete_selection(edit self) {
  claim @selection is none
  claim if old @selection is some(held) {
    @piece.mosaic == held.beneath
      and @piece.drips == held.schedule.filter(it => not it.is_held).map(it => it.drip)
  }

  @hold(@selection?.emptied() else return)
  @let_go()
}

fn Draft.hold(edit self, take selection: Selection) {
  @adjust_tiles(piece => {
    piece.mosaic = selection.mosaic()
    piece.set_drips(selection.drips())
  })

  @selection = selection
}
