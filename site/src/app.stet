// Mosaic Under Moving Water: a tile picture that's played as pure tones, through ripples.
import site
import widgets/dialog
import widgets/toasts
import widgets/tooltips
import ./rules/draft { Draft }
import ./state/gestures
import ./state/keys
import ./state/library
import ./state/offers
import ./state/saving
import ./state/selecting
import ./state/shelf
import ./state/stray_presses
import ./state/studio
import ./state/tools
import ./state/tuning
import ./views/commands { Commands }
import ./views/drip_panel { DripPanel }
import ./views/help { Help }
import ./views/note_panel { NotePanel }
import ./views/note_strip { NoteStrip }
import ./views/offer_form { OfferForm }
import ./views/playback { Playback }
import ./views/pool { Caption, PitchScale, Pool }
import ./views/scale_picker { ScalePicker }
import ./views/selection_bar { SelectionBar }
import ./views/timeline { Timeline }
import ./views/toolbox { Toolbox }

const config = site.Config { wasm: ["site/src/rules/picture"] }

// Only the tile tools, offers, a selection, Undo and Redo, and opening a piece may change the
// tiles. A Draft's other methods are proved to leave them alone, so these are all the ways that
// there are.
claim never uses Draft.adjust_tiles except [
  Draft.draw,
  Draft.take_offers,
  studio.replace_piece,
  Draft.hold,
]

// New tiles come only through these two functions of the studio, which keep to the chosen scale.
claim never uses Draft.draw except [studio.draw]
claim never uses Draft.take_offers except [studio.take_offers]

claim never uses Draft.hold except [
  selecting.drag_to,
  selecting.take_step,
  selecting.lay_copy,
  selecting.delete,
]

claim never uses Draft.step_back except [Commands, keys.press]
claim never uses Draft.step_forward except [Commands, keys.press]
claim never uses Draft.new except [studio.saved_draft]

// And each of those is set off only by its own controls, a link or what's been saved.
claim never uses studio.draw except [tools.lay]
claim never uses studio.take_offers except [offers.accept]
claim never uses tools.lay except [tools.move_to]
claim never uses selecting.drag_to except [tools.move_to]
claim never uses selecting.take_step except [SelectionBar, keys.press]
claim never uses selecting.lay_copy except [SelectionBar, keys.press]
claim never uses selecting.delete except [SelectionBar, keys.press]
claim never uses tools.move_to except [pool.press_tool, pool.move_tool, pool.use_key]
claim never uses offers.accept except [OfferForm]
claim never uses studio.replace_piece except [library.open]
claim never uses studio.reopen_saved except [saving.take_up_outside_change]
claim never uses library.open except [Commands, library.open_link, library.open_wanted_back]

// Only its menus change the scale.
claim never uses tuning.choose_mode except [ScalePicker]
claim never uses tuning.choose_key except [ScalePicker]

// Steps of Undo are made and taken only by the functions that save them.
claim never uses studio.finish_gesture except [gestures.finish]
claim never uses studio.step_back except [gestures.undo]
claim never uses studio.step_forward except [gestures.redo]

// Nothing else writes over the saved piece, or the files of those that are kept.
claim never uses Storage.set except [saving.store, Storage.set_file]
claim never uses saving.store except [saving.save_if_safe]
claim never uses Storage.set_file except [shelf.keep, shelf.can_keep, shelf.remove]
claim never uses shelf.remove except [library.delete]

view Page() {
  <div
    class="app dark"
    on.mount={stray_presses.listen()}
    on.keydown={keys.press(event)}
    on.pointerdown={keys.note_pointer()}
  >
    <header>
      <h1>"Mosaic " <em>"under moving water"</em></h1>
      <Playback/>
      <Commands/>
    </header>
    <main>
      <Toolbox/>
      <Stage/>
      <SelectionBar/>
      <aside>
        <ScalePicker/>
        <NotePanel/>
        <DripPanel/>
      </aside>
    </main>
    if keys.is_help_open { <Help/> }
    <dialog.ConfirmDialog/>
    <toasts.ToastList/>
    <tooltips.Tooltips/>
  </div>
}

// On a phone the tiles are too small to aim at, so the style sheet can enlarge the pool.
view Stage() {
  <div class="window">
    <div class="scroller">
      <div class="stage">
        <Timeline/>
        <PitchScale/>
        <Pool/>
        <NoteStrip/>
      </div>
    </div>
    <Caption/>
    <label class="zoom">
      <input type="checkbox" role="switch"/>
      "Larger tiles (swipe the note names to move along)"
    </label>
  </div>
}
