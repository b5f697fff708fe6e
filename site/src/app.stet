// Mosaic Under Moving Water: a tile picture that's played as pure tones, through ripples.
import site
import widgets/dialog
import widgets/toasts
import widgets/tooltips
import ./state/keys
import ./views/commands { Commands }
import ./views/drip_panel { DripPanel }
import ./views/help { Help }
import ./views/note_panel { NotePanel }
import ./views/note_strip { NoteStrip }
import ./views/playback { Playback }
import ./views/pool { Caption, PitchScale, Pool }
import ./views/timeline { Timeline }
import ./views/toolbox { Toolbox }

const config = site.Config { wasm: ["site/src/rules/picture"] }

view Page() {
  <div class="app dark" on.keydown={keys.press(event)} on.pointerdown={keys.note_pointer()}>
    <header>
      <h1>"Mosaic " <em>"under moving water"</em></h1>
      <Playback/>
      <Commands/>
    </header>
    <main>
      <Toolbox/>
      <Stage/>
      <aside>
        <NotePanel/>
        <DripPanel/>
      </aside>
    </main>
    if keys.is_help_open { <Help/> }
    <dialog.ConfirmDialog/>
    <toasts.ToastList/>
    <tooltips.Tooltips/>
  </div>
}

// On a phone the tiles are too small to aim at, so the style sheet can enlarge the pool.
view Stage() {
  <div class="window">
    <div class="scroller">
      <div class="stage">
        <Timeline/>
        <PitchScale/>
        <Pool/>
        <NoteStrip/>
      </div>
    </div>
    <Caption/>
    <label class="zoom">
      <input type="checkbox" role="switch"/>
      "Larger tiles (swipe the note names to move along)"
    </label>
  </div>
}
