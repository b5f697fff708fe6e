// Keeps the open piece and the one that the browser has saved in step, without losing either.
//
// A save would erase the saved piece, so it waits for two things: for any work that a crash took to
// come back (`is_caught_up`), and for the saved piece to be one that this tab can answer for
// (`accounted_for`). When the saved piece changes by itself, it takes the open one's place. That
// loses nothing if it came from the open one, and `lineage` tells whether it did.
import browser
import page
import storage
import widgets/toasts
import ../rules/examples { Example }
import ../rules/piece { Piece }
import ../rules/piece_code
import ../rules/words { tiles }
import ./keeping { agrees_to_lose, keep_or_ask, needs_keeping }
import ./saved_piece
import ./shelf
import ./studio

// This is the area that outlasts a crash of the browser.
live slot = storage.slot(
  "piece",
  "",
  from_text: readable,
  to_text: as_is,
  area: :unsent,
  on.outside_change: take_up_outside_change(),
)

// The slot puts by a text that this refuses, where it would otherwise save over it.
fn readable(code: Str) -> Text? {
  if piece_code.parse(code) is none { none } else { code }
}

fn as_is(code: Text) -> Text { code }

// Until this is true, the browser may have newer work than it has shown.
var is_caught_up = false

// The saved piece that this tab may save over, since it has saved it, opened it or set it aside.
var accounted_for = saved_piece.read()

// Saves that each follow on from the last share a lineage, and clearing the browser's data ends it.
// So even a tab that slept through that can tell that the saved piece didn't come from its own.
var lineage = current_lineage()

// While nothing is saved, the open piece has a lineage that no other shares.
fn current_lineage() -> Text {
  if @accounted_for is none { page.uuid() } else { saved_piece.lineage() }
}

fn note_saved() {
  @accounted_for = saved_piece.read()
  @lineage = current_lineage()
}

// Saves the open piece now, or as soon as that's safe.
pub fn save() {
  if not save_if_safe() { save_when_safe() }
}

// Returns false if it isn't safe yet.
fn save_if_safe() -> Bool {
  // A tab saves only once it has looked for a piece that it hasn't seen, and found none.
  claim before store() { last unseen_piece() returned none }

  if unseen_piece() is not none or not @is_caught_up { return false }
  store()
  true
}

action save_when_safe() {
  skip if running

  // If a crash's work comes back, it takes the place of the changes that were waiting.
  if not @is_caught_up { await catch_up() }
  while not save_if_safe() {
    if unseen_piece() is some(theirs)
        and not await set_aside(theirs, studio.piece, "the one in this tab") {
      return toasts.show("This tab's changes aren't saved.", kind: :warning)
    }
  }
}

fn store() {
  proved require @is_caught_up

  if saved_piece.read() is none { _ = Storage.set(:local, "lineage", page.uuid()) }
  @slot.set(piece_code.write(studio.piece))
  if not @slot.has_failed { note_saved() }
}

// What another tab has saved, if this one hasn't accounted for it.
pub fn unseen_piece() -> Piece? {
  theirs = saved_piece.read()
  if theirs == @accounted_for { none } else { theirs }
}

// Accounts for an unseen piece, once it's safe or given up, so that `piece` can be saved over it.
// Returns false if the artist declines.
pub fn set_aside(theirs: Piece, piece: Piece, title: Str) -> Bool {
  claim if result {
    theirs == piece
      or (any example: Example { example.piece() == theirs })
      or shelf.keep(theirs) returned true
      or agrees_to_lose(theirs) returned true
  }

  if needs_keeping(theirs, piece) {
    fate = await keep_or_ask(theirs, title)
    if fate == :wanted { return false }
    if fate == :kept {
      count = tiles(theirs.mosaic.tile_count())
      keeping.tell(
        "Another tab had saved a different mosaic. That one, of {count}, is kept under Open."
      )
    }
  }

  @accounted_for = theirs
  true
}

task catch_up_at_start { await catch_up() }

// Waits until the open piece is the latest that was saved, by any tab or before a crash.
pub fn catch_up() {
  // Nothing says when a crash has taken nothing. But files are read in turn, after what it took has
  // been put back, so any file will do to wait on. test/crash_then_open_another.mjs checks that.
  _ = await Storage.get_file("piece")
  look_again()
  @is_caught_up = true
}

// Takes up at once any change that this tab hasn't heard of, as when it was frozen.
pub fn look_again() { @slot.read_again() }

task warn_of_long_wait {
  run while save_when_safe.running and not @is_caught_up

  await sleep(3s)
  _ = await toasts.show_with_button(
    "Your changes aren't saved yet, since this browser's storage hasn't answered.",
    "OK",
    kind: :warning,
    duration: 0s,
  )
}

// Another tab has saved a piece, a crash's work has come back, or the browser's data was cleared.
fn take_up_outside_change() {
  (mine, my_lineage, held) = (studio.piece, @lineage, studio.selection)
  note_saved()

  // After a clearing the open piece stays, and the next change saves it.
  if @accounted_for is none { return }
  studio.reopen_saved()

  // With Undo gone, nothing else has what the selection was hiding. But a move that came before a
  // crash's work did is just dropped.
  if held is some(dropped) and studio.selection is none and @is_caught_up {
    keeping.rescue(
      dropped.pieces_with_hidden(),
      "Another tab's change let go of your selection. The mosaic with what it was hiding is kept under Open.",
    )
  }

  if @lineage != my_lineage { rescue_replaced(mine, "Another tab has changed the mosaic.") }
}

// The open piece has taken the place of one that it didn't come from, so nothing has kept that.
fn rescue_replaced(mine: Piece, cause: Str) {
  if needs_keeping(mine, studio.piece) {
    keeping.rescue([mine], "{cause} The one that was here is under Open.")
  }
}

// Back may load the page afresh, after the browser's data has been cleared. So a page that's left
// notes its piece in its entry of the tab's history, which outlasts that.
task rescue_on_return {
  if not window.supports("navigation") { return }
  navigation = window.navigation
  window.on_pagehide(
    _ => navigation.update_current_entry(state: "{@lineage} {piece_code.write(studio.piece)}")
  )

  if navigation.activation?.navigation_type == :traverse
      and navigation.current_entry?.get_state()?.as_text() is some(note)
      and note.cut(' ') is (my_lineage, some(code))
      and piece_code.parse(code) is some(mine) {
    await catch_up()
    if @lineage != my_lineage {
      rescue_replaced(mine, "This browser's saved mosaic has been cleared.")
    }
  }

  // The listener lasts as long as this task.
  await until false
}
