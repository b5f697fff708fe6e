// Mosaic Under Moving Water: a tile picture that's played as pure tones, through ripples.
import site
import widgets/toasts
import ./views/playback { Playback }
import ./views/pool { PitchScale, Pool }
import ./views/timeline { Timeline }

const config = site.Config { wasm: ["site/src/rules/picture"] }

view Page() {
  <div class="app dark">
    <header>
      <h1>"Mosaic " <em>"under moving water"</em></h1>
      <Playback/>
    </header>
    <main>
      <div class="stage">
        <Timeline/>
        <PitchScale/>
        <Pool/>
      </div>
    </main>
    <toasts.ToastList/>
  </div>
}
