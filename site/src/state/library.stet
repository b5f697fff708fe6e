// Opening another piece, and passing this one on.
import browser
import router
import worker
import widgets/dialog
import widgets/toasts
import ../rules/examples { Example }
import ../rules/kept { Kept }
import ../rules/piece { Piece }
import ../rules/piece_code
import ../rules/recording
import ./overtones
import ./shelf
import ./studio
import ./transport

fn is_own_work(piece: Piece) -> Bool { Example.all.all(example => example.piece() != piece) }

pub action open(piece: Piece, title: Text) {
  queue if running

  await studio.catch_up()
  if piece != studio.piece and is_own_work(studio.piece) {
    is_sure = await dialog.confirm(
      "Replace your mosaic with {title}?",
      detail: "Yours will be kept under Open, in this browser, until you delete it.",
      accept: "Replace",
    )
    if not is_sure or not await shelf.keep(studio.piece) { return }
  }

  studio.change_tiles(it => it = piece)
  transport.seek(0)
  overtones.show(0)
}

pub fn open_kept(entry: Kept) {
  piece = piece_code.parse(entry.code)
    else return toasts.show("This mosaic can't be read.", kind: :error)
  open(piece, "the one of {entry.tile_count.with_noun("tile", "tiles")}")
}

// A link has its piece after the "#", which a browser never sends to the server.
task open_link {
  restart on router.url

  code = router.fragment()
  if code.is_empty() { return }
  if piece_code.parse(code) is some(piece) {
    open(piece, "the one in this link")
    await until not open.running
  } else {
    toasts.show("This link's mosaic can't be read. It may have been cut short.", kind: :error)
  }

  // Until now a reload had to ask again. From now on it would open the link over any changes.
  router.replace("/")
}

pub action copy_link() {
  skip if running

  if await Clipboard.write("{window.location.origin}/#{piece_code.write_link(studio.piece)}") {
    toasts.show("Link copied. It holds the whole mosaic and its drips.", kind: :success)
  } else {
    toasts.show("This browser wouldn't copy the link.", kind: :error)
  }
}

// The recording has ripples unless the water has been stilled, just as Play does.
pub action download_sound() {
  skip if running

  (piece, swell) = (studio.piece, if transport.is_stilled { 0.0 } else { 1.0 })
  bytes = await worker.run(() => recording.wav_of(piece, swell))
    else return toasts.show("The sound couldn't be recorded. Try again.", kind: :error)
  Files.download(Files.from_bytes("mosaic.wav", "audio/wav", bytes))
}
