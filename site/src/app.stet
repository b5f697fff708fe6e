// Mosaic Under Moving Water: a tile picture that's played as pure tones, through ripples.
import icons { Icon }
import site
import ./state/transport
import ./views/pool { PitchScale, Pool }
import ./views/timeline { Timeline }

const config = site.Config { wasm: ["site/src/rules/picture"] }

view Page() {
  <div class="app dark">
    <header>
      <h1>"Mosaic " <em>"under moving water"</em></h1>
      <button class="primary play" on.click={transport.toggle()}>
        <Icon name={if transport.is_playing { icons.pause } else { icons.play }}/>
        if transport.is_playing { "Pause" } else { "Play" }
      </button>
    </header>
    <main>
      <div class="stage">
        <Timeline/>
        <PitchScale/>
        <Pool/>
      </div>
    </main>
  </div>
}
