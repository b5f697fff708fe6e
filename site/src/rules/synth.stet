// Turns the tones under the scanning line into samples, with one sine wave for each row.
import ./mosaic { loudness_of }
import ./pitch { frequency, row_count }
import ./sightline { Tone }
import ./wave { sine }

// An amplitude of 1, in the whole numbers that amplitudes are shared out in.
const full_scale = 100_000

// This many of the brightest tiles can sound together before they have to be turned down.
const tiles_at_full_scale = 4

fn loudness(tone: Tone?) -> Int {
  if tone is some(it) { loudness_of(it.brightness) } else { 0 }
}

// The amplitude of each row's tone. A crowded column is turned down as a whole, since clipping it
// would add tones that aren't in the picture.
fn amplitudes_of(tones: [Tone?]) -> List<Int> {
  require tones.size == row_count
  claim result.size == row_count and result.sum() <= full_scale
  claim every row in 0..row_count { (result[row] > 0) == (tones[row] is not none) }

  gain = full_scale / max(tones.sum(loudness), tiles_at_full_scale * 100)
  tones.map(tone => loudness(tone) * gain)
}

// `phase` is in turns, and `spin` in turns a sample.
type Voice { phase: F64, level: F64 = 0.0, spin: F64 = 0.0 }

// Adds this voice to a block, gliding to a new level and spin so that the change doesn't click.
fn Voice.glide(edit self, edit block: [F32], level: F64, spin: F64) {
  if @level == 0.0 { @spin = spin }
  level_step = (level - @level) / F64(block.size)
  spin_step = (spin - @spin) / F64(block.size)
  var phase = @phase
  for i in 0..block.size {
    phase += @spin + spin_step * F64(i)
    block[i] += F32(sine(phase) * (@level + level_step * F64(i)))
  }

  self = Voice { phase: phase - phase.floor(), level, spin }
}

pub type Synth { sample_rate: F64, voices: List<Voice> }
  claim @voices.size == row_count

pub fn Synth.new(sample_rate: F64) -> Synth {
  // Tones that all began in step would add up to a thump.
  voices = List.filled_by(row_count, row => Voice { phase: F64(row * row) / F64(2 * row_count) })
  Synth { sample_rate, voices }
}

// Fills a block with a glide from the last tones to these.
pub fn Synth.render(edit self, tones: [Tone?], edit block: [F32]) {
  require tones.size == row_count

  block.fill(0.0)
  for row, amplitude in amplitudes_of(tones) {
    edit voice = @voices[row]
    if tones[row] is some(tone) {
      voice.glide(
        edit block,
        F64(amplitude) / F64(full_scale),
        frequency(tone.pitch()) / @sample_rate,
      )
    } else if voice.level > 0.0 {
      spin = voice.spin
      voice.glide(edit block, 0.0, spin)
    }
  }
}
