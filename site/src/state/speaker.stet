// Keeps a Player on the audio thread, and tells it what the page is showing.
import browser
import sound
import widgets/toasts
import ../rules/piece { Piece }
import ../rules/player { Player }
import ./studio
import ./transport

pub var volume = 70

pub fn set_volume(percent: Int) { @volume = percent }

// The Player keeps time by itself, but the sound card's clock drifts from the page's.
var time_checks = 0

task check_time {
  run while transport.is_playing

  loop {
    await sleep(500ms)
    @time_checks += 1
  }
}

// The Player needs a new cue when any of these changes.
live news = (transport.motion, transport.swell, transport.seeks, @volume, @time_checks)

var audio: AudioContext? = none

task speak {
  // A browser allows sound only after a click or a key press, and the first sound follows one.
  await until transport.motion != :silent
  if not window.supports("AudioContext") { return apologize() }
  context = AudioContext()
  @audio = context
  sample_rate = context.sample_rate
  var (node, player) =
    await sound.keep(context, () => Player(sample_rate), Player.fill) else return apologize()
  amplifier = GainNode(context, gain: 0.0)
  node.connect(amplifier)
  amplifier.connect(context.destination)

  var loaded = Piece()
  loop {
    told = @news
    if loaded != studio.piece {
      piece = studio.piece
      await player.run((edit it) => it.load(piece))
      loaded = piece
    }

    // The volume goes up first, or a busy page would mute the first tones.
    amplifier.gain.set_target_at_time((F64(@volume) / 100.0).powi(2), context.current_time, 0.01)
    cue = transport.cue(delay_of(context))
    await player.run((edit it) => it.follow(cue))
    await until @news != told or loaded != studio.piece
  }
}

// How many seconds a sample takes to reach the ear, as far as this browser says.
fn delay_of(context: AudioContext) -> F64 {
  in_browser = if context.supports("baseLatency") { context.base_latency } else { 0.0 }
  in_speakers = if context.supports("outputLatency") { context.output_latency } else { 0.0 }
  in_browser + in_speakers
}

// A phone suspends the sound for a call, and so does a browser that didn't count the first press.
task wake {
  restart on @news, @audio is none

  context = @audio else return
  if context.state != :running {
    await context.resume() catch _ {}
  }
}

fn apologize() {
  toasts.show(
    "This browser can't make the sound here. It needs a secure (https) address.",
    kind: :error,
    duration: 0s,
  )
}
