// The scale that new tiles keep to. It's this tab's own, and no part of the piece.
import ../rules/pitch { Letter }
import ../rules/scale { Mode, every_row }
import ./studio

pub var scale = every_row

// Neither of these touches the piece, the selection or the steps of Undo.
pub fn choose_mode(mode: Mode) {
  claim identical(studio.draft, old studio.draft)

  @scale.mode = mode
}

pub fn choose_key(key: Letter) {
  claim identical(studio.draft, old studio.draft)

  @scale.key = key
}
