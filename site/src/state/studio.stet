// The piece that's open, and its history. Every change to it comes through here.
import extra/undo
import ../rules/examples { Example }
import ../rules/piece { Piece }

pub var piece = Example.koi.piece()

var history = undo.History<Piece>.new(max_steps: 200)

// The piece as it was before a gesture that's still under way.
var before_gesture: Piece? = none

pub live can_undo = @history.can_undo()
pub live can_redo = @history.can_redo()

// Makes one of a gesture's changes. Undo takes back all of them, up to `finish_gesture`, at once.
pub fn adjust(make_change: fn(edit Piece)) {
  if @before_gesture is none { @before_gesture = @piece }
  make_change(edit @piece)
}

pub fn finish_gesture() {
  before = @before_gesture.take() else return
  if before != @piece { @history.record(before) }
}

// Makes a change that's a step by itself.
pub fn change(make_change: fn(edit Piece)) {
  finish_gesture()
  adjust(make_change)
  finish_gesture()
}

pub fn step_back() {
  finish_gesture()
  @history.undo(edit @piece)
}

pub fn step_forward() {
  finish_gesture()
  @history.redo(edit @piece)
}
