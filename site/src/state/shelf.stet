// The artist's pieces that others were opened over. Each is a file that's named by its code, so no
// piece is there twice, and two tabs that keep pieces at once can't erase each other's.
// `storage.records` would do the same, but it lists a record that the browser has refused.
import json
import storage
import ../rules/kept { Kept, latest_first }
import ../rules/piece { Piece }
import ../rules/piece_code

const folder = "kept/"

pub var pieces: List<Kept> = []

live other_tabs = storage.watch(folder, on.outside_change: read_again())

task read_at_start { read_again() }

pub action read_again() {
  restart if running

  files = await Storage.files(folder) else return
  var found = List<Kept>()
  for (_, file) in files {
    if await read_kept(file) is some(it) { found.push(it) }
  }

  @pieces = latest_first(found)
}

fn read_kept(file: File) -> Kept? { json.try_decode<Kept>(try await Files.read_text(file)) }

fn key_of(entry: Kept) -> Text { "{folder}{entry.code}" }

fn file_of(entry: Kept) -> File {
  Files.from_bytes("kept.json", "application/json", json.encode(entry))
}

fn is_on_disk(entry: Kept) -> Bool {
  :found(file) = await Storage.get_file(key_of(entry)) else return false
  (await read_kept(file))?.code == entry.code
}

// Whether `keep` would work just now. Only trying can tell, so this stores a file and removes it.
pub fn can_keep(piece: Piece) -> Bool {
  entry = Kept(piece, Clock.now(), @pieces)
  has_room = await Storage.set_file("trial", file_of(entry))
  _ = await Storage.set_file("trial", none)
  has_room or await is_on_disk(entry)
}

// Returns true once the piece is on disk. One that's there already is safe without its new time.
pub fn keep(piece: Piece) -> Bool {
  claim if result {
    any file_of(entry) returned written {
      entry.code == piece_code.write(piece)
        and (Storage.set_file(key_of(entry), some(written)) returned true
          or is_on_disk(entry) returned true)
    }
  }

  entry = Kept(piece, Clock.now(), @pieces)
  is_stored = await Storage.set_file(key_of(entry), file_of(entry))

  // The next piece has to rank above this one, and may come before the list has been read again.
  if is_stored {
    @pieces = [entry] + @pieces.filter(other => other.code != entry.code)
  }

  read_again()
  is_stored or await is_on_disk(entry)
}

// Returns false if the browser refuses.
pub fn remove(entry: Kept) -> Bool {
  is_removed = await Storage.set_file(key_of(entry), none)
  if is_removed { @pieces.retain(other => other.code != entry.code) }
  read_again()
  is_removed
}
