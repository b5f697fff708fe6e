// The piece that's open, and its history. Every change comes through here, and is saved.
import page
import storage
import widgets/toasts
import ../rules/area { Area, Shift }
import ../rules/draft { Draft }
import ../rules/examples { Example }
import ../rules/mosaic { Spot, Tile, column_count, keeps_to }
import ../rules/offer { Style }
import ../rules/piece { Piece }
import ../rules/piece_code
import ../rules/selection { Selection }
import ./library
import ./tuning

// This is the area that outlasts a crash of the browser.
live saved = storage.slot(
  "piece",
  "",
  from_text: readable,
  to_text: as_is,
  area: :unsent,
  on.outside_change: take_up_saved(),
)

pub var draft = saved_draft()

pub live piece = @draft.piece
pub live selection = @draft.selection
pub live can_undo = @draft.can_undo()
pub live can_redo = @draft.can_redo()

fn saved_draft() -> Draft { Draft(stored_piece() else Example.koi.piece()) }

// This asks the browser, since a slot whose save was refused stops following the other tabs.
fn stored_piece() -> Piece? {
  // Earlier versions of the page saved the piece in another area.
  piece_code.parse(Storage.get(:unsent, "piece") else "")
    else piece_code.parse(Storage.get(:local, "piece") else "")
}

// The slot sets aside a text that this refuses, where it would otherwise save over it.
fn readable(code: Str) -> Text? {
  if piece_code.parse(code) is none { none } else { code }
}

fn as_is(code: Text) -> Text { code }

// The piece that this tab last knew the browser to hold.
var last_stored = stored_piece()

// Saves that each follow on from the last share a lineage, and clearing the browser's data ends it.
// So even a tab that slept through that can tell that the saved piece didn't come from its own.
pub var lineage = stored_lineage()

fn stored_lineage() -> Text {
  if @last_stored is none { page.uuid() } else { Storage.get(:local, "lineage") else "" }
}

// Until this is true, the browser may have newer work than it has shown, which a save would erase.
var is_caught_up = false

task catch_up_at_start { await catch_up() }

fn save() {
  if not save_if_safe() { save_when_safe() }
}

// Returns false if it isn't safe yet.
fn save_if_safe() -> Bool {
  // A tab saves only once it has looked for a piece that it hasn't seen, and found none.
  claim before store() { last unseen_piece() returned none }

  if unseen_piece() is not none or not @is_caught_up { return false }
  store()
  true
}

action save_when_safe() {
  skip if running

  // If a crash's work comes back, it takes the place of the changes that were waiting.
  if not @is_caught_up { await catch_up() }
  while not save_if_safe() {
    if unseen_piece() is some(theirs)
        and not await library.set_aside(theirs, @piece, "the one in this tab") {
      return toasts.show("This tab's changes aren't saved.", kind: :warning)
    }
  }
}

task warn_of_long_wait {
  run while save_when_safe.running and not @is_caught_up

  await sleep(3s)
  _ = await toasts.show_with_button(
    "Your changes aren't saved yet, since this browser's storage hasn't answered.",
    "OK",
    kind: :warning,
    duration: 0s,
  )
}

fn store() {
  proved require @is_caught_up

  if stored_piece() is none { _ = Storage.set(:local, "lineage", page.uuid()) }
  @saved.set(piece_code.write(@piece))
  if not @saved.has_failed { note_stored() }
}

fn note_stored() {
  @last_stored = stored_piece()
  @lineage = stored_lineage()
}

// Another tab has changed the piece. Undo would now erase that tab's work, so the history goes.
fn take_up_saved() {
  (mine, my_lineage, held) = (@piece, @lineage, @selection)
  note_stored()
  if @last_stored is none { return }
  @draft = saved_draft()
  if held is some(it) {
    @draft.hold_again(it)

    // A move that came before a crash's work did is dropped, like any other early change.
    if @selection is none and @is_caught_up { library.rescue_hidden(it) }
  }

  if @lineage != my_lineage {
    library.rescue_replaced(mine, "Another tab has changed the mosaic.")
  }
}

// What another tab has saved, if this one hasn't followed it.
pub fn unseen_piece() -> Piece? {
  theirs = stored_piece()
  if theirs == @last_stored { none } else { theirs }
}

pub fn allow_saving_over(theirs: Piece) { @last_stored = theirs }

// Waits until the open piece is the latest that was saved, by any tab or before a crash.
pub fn catch_up() {
  // Nothing says when a crash has taken nothing. But files are read in turn, after what it took has
  // been put back, so any file will do to wait on. test/crash_then_open_another.mjs checks that.
  _ = await Storage.get_file("piece")

  // A tab that was frozen hasn't heard the others.
  @saved.read_again()
  @is_caught_up = true
}

// Makes one of a gesture's changes. Undo takes back all of them, up to `finish_gesture`, at once.
pub fn adjust(make_change: fn(edit Piece)) {
  claim identical(@draft.piece.mosaic, old @draft.piece.mosaic)

  @draft.adjust(make_change)
}

// These two are also changes of a gesture, and any tiles that they lay keep to the scale.
pub fn draw(spots: [Spot], tile: Tile?) {
  claim keeps_to(tuning.scale, old @draft.piece.mosaic, @draft.piece.mosaic)

  @draft.draw(spots, tile, tuning.scale)
}

pub fn take_offers(start: Int, end: Int, style: Style) {
  require 0 <= start <= end <= column_count
  claim keeps_to(tuning.scale, old @draft.piece.mosaic, @draft.piece.mosaic)

  @draft.take_offers(start, end, style, tuning.scale)
}

pub fn finish_gesture() {
  if @draft.finish_gesture() { save() }
}

// Makes a change that's a step by itself.
pub fn change(make_change: fn(edit Piece)) {
  finish_gesture()
  adjust(make_change)
  finish_gesture()
}

// Opens another piece in place of `mine`. If that has changed since, this returns false instead.
pub fn open_over(mine: Piece, other: Piece) -> Bool {
  @saved.read_again()
  if @piece != mine { return false }
  finish_gesture()
  @draft.adjust_tiles(it => it = other)
  finish_gesture()
  true
}

pub fn step_back() {
  if @draft.step_back() { save() }
}

pub fn step_forward() {
  if @draft.step_forward() { save() }
}

pub fn select(area: Area, with_drips: Bool) { @draft.select(area, with_drips) }

pub fn let_go() { @draft.let_go() }

// Each of these three is one of a gesture's changes.
pub fn move_selection(shift: Shift) { @draft.move_selection(shift) }

pub fn lay_copy(original: Selection, shift: Shift, with_drips: Bool) {
  require original.source.allows(shift)

  @draft.lay_copy(original, shift, with_drips)
}

pub fn delete_selection() { @draft.delete_selection() }
