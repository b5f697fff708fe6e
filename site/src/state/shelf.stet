// The artist's pieces that others were opened over. Each is a file that's named by its code, so no
// piece is there twice, and two tabs that keep pieces at once can't erase each other's.
// `storage.records` would do the same, but it lists a record that the browser has refused.
import json
import storage
import ../rules/kept { Kept, latest_first }
import ../rules/piece { Piece }

const folder = "kept/"

pub var pieces: List<Kept> = []

live other_tabs = storage.watch(folder, on.outside_change: read_again())

task read_at_start { read_again() }

action read_again() {
  restart if running

  files = await Storage.files(folder) else return
  var found = List<Kept>()
  for (_, file) in files {
    if await read_kept(file) is some(it) { found.push(it) }
  }

  @pieces = latest_first(found)
}

fn read_kept(file: File) -> Kept? { json.try_decode<Kept>(try await Files.read_text(file)) }

// Returns true once the piece is on disk.
pub fn keep(piece: Piece) -> Bool {
  entry = Kept(piece, Clock.now(), @pieces)
  file = Files.from_bytes("kept.json", "application/json", json.encode(entry))
  is_stored = await Storage.set_file("{folder}{entry.code}", file)
  read_again()
  is_stored
}
