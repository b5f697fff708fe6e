// Reads what the browser holds just now. saving.stet writes it.
import ../rules/piece { Piece }
import ../rules/piece_code

// This doesn't go by saving.stet's slot, since a slot whose save was refused stops following the
// other tabs.
pub fn read() -> Piece? {
  // Earlier versions of the page saved the piece in another area.
  piece_code.parse(Storage.get(:unsent, "piece") else "")
    else piece_code.parse(Storage.get(:local, "piece") else "")
}

// A piece that an earlier version of the page saved has an empty one.
pub fn lineage() -> Text { Storage.get(:local, "lineage") else "" }
