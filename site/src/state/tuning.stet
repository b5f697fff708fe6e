// The scale that new tiles keep to. It's this tab's own, and no part of the piece.
import ../rules/pitch { Letter }
import ../rules/scale { Mode, every_row }

pub var scale = every_row

pub fn choose_mode(mode: Mode) { @scale.mode = mode }

pub fn choose_key(key: Letter) { @scale.key = key }
