// Keeps a Player on the audio thread, and tells it what the page is showing.
import browser
import sound
import widgets/toasts
import ../rules/piece { Piece }
import ../rules/player { Player }
import ./studio
import ./transport

pub var volume = 70

pub fn set_volume(percent: Int) { @volume = percent }

task speak {
  // A browser allows sound only after a click or a key press, and the first sound follows one.
  await until transport.motion != :silent
  if not window.supports("AudioContext") { return apologize() }
  context = AudioContext()
  sample_rate = context.sample_rate
  var (node, player) =
    await sound.keep(context, () => Player(sample_rate), Player.fill) else return apologize()
  amplifier = GainNode(context, gain: 0.0)
  node.connect(amplifier)
  amplifier.connect(context.destination)

  var loaded = Piece()
  loop {
    if loaded != studio.piece {
      piece = studio.piece
      await player.run((edit it) => it.load(piece))
      loaded = piece
    }

    cue = transport.cue(context.base_latency + context.output_latency)
    await player.run((edit it) => it.follow(cue))
    amplifier.gain.set_target_at_time((F64(@volume) / 100.0).powi(2), context.current_time, 0.01)
    if cue.motion == :silent {
      await until transport.motion != :silent
    } else {
      if context.state != :running { wake(context) }
      await sleep(30ms)
    }
  }
}

// A phone suspends the sound for a call, and so does a browser that didn't count the first press.
action wake(context: AudioContext) {
  restart if running

  await context.resume() catch _ {}
}

fn apologize() {
  toasts.show(
    "This browser can't make the sound here. It needs a secure (https) address.",
    kind: :error,
    duration: 0s,
  )
}
