// The controls for listening.
import icons { Icon }
import ../rules/piece { fastest, slowest }
import ../state/gestures
import ../state/speaker
import ../state/studio
import ../state/transport

pub view Playback() {
  <div class="playback">
    <button class="primary" on.click={transport.toggle()}>
      <Icon name={if transport.is_playing { icons.pause } else { icons.play }}/>
      if transport.is_playing { "Pause" } else { "Play" }
    </button>
    <button
      class="ghost icon"
      aria-label="Back to the start"
      data-tip="Back to the start"
      on.click={transport.seek(0)}
    >
      <Icon name={icons.skip_back}/>
    </button>
    <label class="switch">
      <input
        type="checkbox"
        role="switch"
        checked={transport.is_stilled}
        on.change={transport.set_stilled(checked)}
      />
      "Still water"
    </label>
    <label class="slider">
      "Speed"
      <input
        type="range"
        min={slowest}
        max={fastest}
        value={studio.piece.speed}
        on.input={studio.adjust(it => it.speed = value)}
        on.change={gestures.finish()}
      />
    </label>
    <label class="slider">
      "Volume"
      <input
        type="range"
        min="0"
        max="100"
        value={speaker.volume}
        on.input={speaker.set_volume(value)}
      />
    </label>
  </div>
}
