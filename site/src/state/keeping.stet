// Keeping a piece under Open when it would otherwise be lost, or else asking the artist.
import widgets/dialog
import widgets/toasts
import ../rules/examples { Example }
import ../rules/piece { Piece }
import ../rules/words { tiles }
import ./shelf

// An untouched example is under Open already.
fn is_own_work(piece: Piece) -> Bool { Example.all.all(example => example.piece() != piece) }

pub fn needs_keeping(piece: Piece, replacement: Piece) -> Bool {
  piece != replacement and is_own_work(piece)
}

// A piece that the browser won't store is either given up by the artist, or still wanted.
pub type Fate = kept | given_up | wanted

// `title` is what the question calls the piece that would take this one's place.
pub fn keep_or_ask(piece: Piece, title: Str) -> Fate {
  claim if result == :kept { shelf.keep(piece) returned true }
  claim if result == :given_up { agrees_to_lose(piece) returned true }

  if await shelf.keep(piece) { return :kept }
  if await agrees_to_lose(piece, title) { :given_up } else { :wanted }
}

pub fn agrees_to_lose(mine: Piece, title: Str) -> Bool {
  claim if result { dialog.confirm returned true }

  await dialog.confirm(
    "Your mosaic can't be kept. Replace it with {title} anyway?",
    detail: "This browser won't store it, so you'd lose your {tiles(mine.mosaic.tile_count())} and any drips. To keep it, cancel and copy its link under Share.",
    accept: "Replace anyway",
    is_destructive: true,
  )
}

// This stays until it's dismissed, since the artist may be looking at another tab.
pub fn tell(notice: Str) { toasts.show(notice, duration: 0s) }

// Keeps pieces that have already left the pool, and gives the notice if they all could be.
pub action rescue(pieces: List<Piece>, notice: Text) {
  queue if running

  var is_all_kept = true
  for piece in pieces.filter(is_own_work) {
    fate = await keep_or_ask(piece, "the one from another tab")
    if fate != :kept { is_all_kept = false }
    if fate == :wanted { @wanted_back = piece }
  }

  if is_all_kept and not pieces.is_empty() { tell(notice) }
}

// A piece that `rescue` couldn't keep, and that the artist wants in the pool again. library.stet
// watches for one, and opens it.
pub var wanted_back: Piece? = none

pub fn take_wanted_back() -> Piece? { @wanted_back.take() }
