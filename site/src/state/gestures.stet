// Turns the studio's changes into steps of Undo, and saves each step.
//
// None of the studio's changes finishes by itself. One that's made all at once goes inside
// `in_one_step`. A drag makes many, and the control that hears its release calls `finish`.
import ./saving
import ./studio

// Makes one step of all the changes since the last, if they've altered the piece.
pub fn finish() {
  if studio.finish_gesture() { saving.save() }
}

// Any drag that's under way becomes a step of its own first.
pub fn in_one_step(make_change: fn()) {
  finish()
  make_change()
  finish()
}

pub fn undo() {
  if studio.step_back() { saving.save() }
}

pub fn redo() {
  if studio.step_forward() { saving.save() }
}
