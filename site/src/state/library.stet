// What the Open and Share menus do: opening a piece, deleting a kept one, and passing this one on.
import browser
import locale
import router
import worker
import widgets/dialog
import widgets/toasts
import ../rules/examples { Example }
import ../rules/kept { Kept }
import ../rules/piece { Piece }
import ../rules/piece_code
import ../rules/recording
import ../rules/words { tiles }
import ./gestures
import ./keeping { agrees_to_lose, keep_or_ask, needs_keeping }
import ./overtones
import ./saving
import ./shelf
import ./studio
import ./transport

fn agrees_to_replace(title: Str) -> Bool {
  claim if result { dialog.confirm returned true }

  await dialog.confirm(
    "Replace your mosaic with {title}?",
    detail: "Yours will be kept under Open, in this browser, until you delete it.",
    accept: "Replace",
  )
}

// Sees that the open piece is safe or given up, and returns it. Gives none if the artist declines.
fn make_way_for(piece: Piece, title: Str) -> Piece? {
  // The artist's work is never lost, unless they were told that it would be and agreed.
  claim if result is some(replaced) {
    replaced == piece
      or (any example: Example { example.piece() == replaced })
      or (agrees_to_replace returned true and shelf.keep(replaced) returned true)
      or agrees_to_lose(replaced) returned true
  }

  var mine = studio.piece
  if not needs_keeping(mine, piece) { return mine }
  if not await shelf.can_keep(mine) {
    return if await agrees_to_lose(mine, title) { mine } else { none }
  }

  if not await agrees_to_replace(title) { return none }

  // Another tab may have changed it while the question was up.
  mine = studio.piece
  if needs_keeping(mine, piece) and await keep_or_ask(mine, title) == :wanted { return none }
  mine
}

pub action open(piece: Piece, title: Text) {
  queue if running

  await saving.catch_up()
  loop {
    mine = await make_way_for(piece, title) else return
    if saving.unseen_piece() is some(theirs) and needs_keeping(theirs, piece) {
      if not await saving.set_aside(theirs, piece, title) { return }
    }

    // Only the piece that was checked may be replaced, so start again if it has changed since.
    saving.look_again()
    if studio.piece == mine { break }
  }

  gestures.in_one_step(() => studio.replace_piece(piece))
  transport.seek(0)
  overtones.show(0)
}

task open_wanted_back {
  loop {
    await until keeping.wanted_back is not none
    if keeping.take_wanted_back() is some(piece) { open(piece, "the one that was here") }
  }
}

pub fn open_kept(entry: Kept) {
  piece =
    piece_code.parse(entry.code) else return toasts.show("This mosaic can't be read.", kind: :error)
  open(piece, "the one of {tiles(entry.tile_count)}")
}

pub fn replaced_when(entry: Kept) -> Text {
  locale.date_time(entry.replaced_at, time_style: :medium)
}

pub action delete(entry: Kept) {
  queue if running

  is_sure = await dialog.confirm(
    "Delete the mosaic of {tiles(entry.tile_count)}?",
    detail: "It was replaced {replaced_when(entry)}. Deleting it can't be undone, and doesn't change the pool.",
    accept: "Delete",
    is_destructive: true,
  )
  if is_sure and not await shelf.remove(entry) {
    toasts.show("This browser wouldn't delete the mosaic.", kind: :error)
  }
}

// A link has its piece after the "#", which a browser never sends to the server.
task open_link {
  restart on router.url

  code = router.fragment()
  if code.is_empty() { return }
  if piece_code.parse(code) is some(piece) {
    open(piece, "the one in this link")
    await until not open.running
  } else {
    // This stays until it's dismissed, since the tab may have been opened in the background.
    toasts.show(
      "This link's mosaic can't be read. It may have been cut short.",
      kind: :error,
      duration: 0s,
    )
  }

  // Until now a reload had to ask again. From now on it would open the link over any changes.
  router.replace("/")
}

pub action copy_link() {
  skip if running

  if await Clipboard.write("{window.location.origin}/#{piece_code.write_link(studio.piece)}") {
    toasts.show("Link copied. It holds the whole mosaic and its drips.", kind: :success)
  } else {
    toasts.show("This browser wouldn't copy the link.", kind: :error)
  }
}

// The recording has ripples unless the water has been stilled, just as Play does.
pub action download_sound() {
  skip if running

  (piece, swell) = (studio.piece, if transport.is_stilled { 0.0 } else { 1.0 })
  bytes = await worker.run(() => recording.wav_of(piece, swell))
    else return toasts.show("The sound couldn't be recorded. Try again.", kind: :error)
  Files.download(Files.from_bytes("mosaic.wav", "audio/wav", bytes))
}
