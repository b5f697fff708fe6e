// The buttons that act on the whole piece.
import icons { Icon }
import widgets/menus
import ../rules/examples { Example }
import ../rules/kept { Kept }
import ../rules/words
import ../state/gestures
import ../state/keys
import ../state/library
import ../state/shelf
import ../state/studio

pub view Commands() {
  <div class="commands">
    <button
      class="ghost icon"
      aria-label="Undo"
      data-tip="Undo"
      disabled={not studio.can_undo}
      on.click={gestures.undo()}
    >
      <Icon name={icons.undo_2}/>
    </button>
    <button
      class="ghost icon"
      aria-label="Redo"
      data-tip="Redo"
      disabled={not studio.can_redo}
      on.click={gestures.redo()}
    >
      <Icon name={icons.redo_2}/>
    </button>
    <menus.Menu class="ghost" aria-label="Open" popup_label="Pieces">
      view label() {
        <Icon name={icons.folder_open}/><span class="wide-only">"Open"</span>
      }
      for example in Example.all {
        <menus.MenuItem on.click={library.open(example.piece(), "“{example.title}”")}>
          <span class="example"><b>{example.title}</b> <small>{example.about}</small></span>
        </menus.MenuItem>
      }
      <KeptPieces/>
    </menus.Menu>
    <menus.Menu class="ghost" aria-label="Share" popup_label="Share">
      view label() {
        <Icon name={icons.share}/><span class="wide-only">"Share"</span>
      }
      <menus.MenuItem on.click={library.copy_link()}>
        <Icon name={icons.link}/>"Copy a link"
      </menus.MenuItem>
      <menus.MenuItem on.click={library.download_sound()}>
        <Icon name={icons.download}/>"Download the sound"
      </menus.MenuItem>
    </menus.Menu>
    <button
      class="ghost icon"
      aria-label="Help"
      data-tip="How it works"
      on.click={keys.obey(:help)}
    >
      <Icon name={icons.circle_help}/>
    </button>
  </div>
}

view KeptPieces() {
  // A tab doesn't hear of another's files while the browser's room for texts is full.
  task read_on_opening { shelf.read_again() }

  for entry in shelf.pieces key entry.code { <KeptPiece entry={entry}/> }
}

// Delete is an item of the menu too, so that the arrow keys reach it.
view KeptPiece(entry: Kept) {
  tiles = words.tiles(entry.tile_count)
  when = library.replaced_when(entry)

  <div class="kept" role="none">
    <menus.MenuItem on.click={library.open_kept(entry)}>
      <span class="example"><b>"Mosaic of {tiles}"</b> <small>"Replaced {when}"</small></span>
    </menus.MenuItem>
    <menus.MenuItem
      aria-label="Delete the mosaic of {tiles}, replaced {when}"
      on.click={library.delete(entry)}
    >
      <Icon name={icons.trash_2}/>
    </menus.MenuItem>
  </div>
}
