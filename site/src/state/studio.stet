// The piece that's open, and its history. Every change comes through here, and is saved.
import storage
import extra/undo
import ../rules/examples { Example }
import ../rules/piece { Piece }
import ../rules/piece_code

live saved =
  storage.slot("piece", "", from_text: readable, to_text: as_is, on.outside_change: take_up_saved())

pub var piece = saved_piece()

fn saved_piece() -> Piece { piece_code.parse(@saved.value) else Example.koi.piece() }

// The slot sets aside a text that this refuses, where it would otherwise save over it.
fn readable(code: Str) -> Text? {
  if piece_code.parse(code) is none { none } else { code }
}

fn as_is(code: Text) -> Text { code }

fn save() { @saved.set(piece_code.write(@piece)) }

// Another tab has changed the piece. Undo would now erase that tab's work.
fn take_up_saved() {
  @piece = saved_piece()
  @before_gesture = none
  @history.clear()
}

var history = undo.History<Piece>.new(max_steps: 200)

// The piece as it was before a gesture that's still under way.
var before_gesture: Piece? = none

pub live can_undo = @history.can_undo()
pub live can_redo = @history.can_redo()

// Makes one of a gesture's changes. Undo takes back all of them, up to `finish_gesture`, at once.
pub fn adjust(make_change: fn(edit Piece)) {
  if @before_gesture is none { @before_gesture = @piece }
  make_change(edit @piece)
}

pub fn finish_gesture() {
  before = @before_gesture.take() else return
  if before != @piece {
    @history.record(before)
    save()
  }
}

// Makes a change that's a step by itself.
pub fn change(make_change: fn(edit Piece)) {
  finish_gesture()
  adjust(make_change)
  finish_gesture()
}

pub fn step_back() {
  finish_gesture()
  if @history.undo(edit @piece) { save() }
}

pub fn step_forward() {
  finish_gesture()
  if @history.redo(edit @piece) { save() }
}
