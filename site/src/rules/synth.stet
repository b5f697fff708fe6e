// Turns the tones under the scanning line into samples, with one sine wave for each row.
import ./mosaic { loudness_of }
import ./pitch { Row, frequency, row_count }
import ./sightline { Tone }
import ./wave { sine }

// An amplitude of 1, in the whole numbers that amplitudes are shared out in.
const full_scale = 100_000

// This many of the brightest tiles can sound together before they have to be turned down.
const tiles_at_full_scale = 4

fn loudness(tone: Tone?) -> Int {
  claim if tone is some(it) { result == loudness_of(it.brightness) } else { result == 0 }

  if tone is some(it) { loudness_of(it.brightness) } else { 0 }
}

// The amplitude of each row's tone. A crowded column is turned down as a whole, since clipping it
// would add tones that aren't in the picture.
fn amplitudes_of(tones: [Tone?]) -> List<Int> {
  require tones.size == row_count
  claim result.size == row_count and result.sum() <= full_scale
  claim every row in 0..row_count { (result[row] > 0) == (tones[row] is not none) }

  // Each row has its brightness's own amplitude, and four of the brightest make up full scale.
  spec total = tones.sum(loudness)
  claim if total <= 400 {
    every row in 0..row_count { result[row] * 400 == loudness(tones[row]) * full_scale }
  }

  // A column with more is turned down no further than it has to be, and keeps its balance.
  claim if total > 400 { result.sum() * 100 >= full_scale * 95 }
  claim every a in 0..row_count {
    every b in 0..row_count {
      result[a] * loudness(tones[b]) == result[b] * loudness(tones[a])
    }
  }

  // However crowded it is, a brighter tile is louder than a dimmer one.
  claim every a in 0..row_count {
    every b in 0..row_count {
      if tones[a] is some(dim) and tones[b] is some(bright) {
        (dim.brightness < bright.brightness) == (result[a] < result[b])
      }
    }
  }

  gain = full_scale / max(tones.sum(loudness), tiles_at_full_scale * 100)
  tones.map(tone => loudness(tone) * gain)
}

// `phase` is in turns, and `spin` in turns a sample.
type Voice { phase: F64, level: F64 = 0.0, spin: F64 = 0.0 }

// Adds this voice to a block, gliding to a new level and spin so that the change doesn't click.
fn Voice.glide(edit self, edit block: [F32], level: F64, spin: F64) {
  claim identical(@level, level) and identical(@spin, spin)

  if @level == 0.0 { @spin = spin }
  level_step = (level - @level) / F64(block.size)
  spin_step = (spin - @spin) / F64(block.size)
  var phase = @phase
  for i in 0..block.size {
    phase += @spin + spin_step * F64(i)
    block[i] += F32(sine(phase) * (@level + level_step * F64(i)))
  }

  self = Voice { phase: phase - phase.floor(), level, spin }
}

pub type Synth { sample_rate: F64, voices: List<Voice> }
  claim @voices.size == row_count
  claim every voice in @voices { voice.level >= 0.0 }

pub spec fn Synth.is_silent_on(self, row: Row) -> Bool { @voices[row].level == 0.0 }

// Whether a row's sine wave is sounding, at a pitch that's measured in rows.
pub spec fn Synth.is_heard_at(self, row: Row, pitch: F64) -> Bool {
  @voices[row].level > 0.0 and identical(@voices[row].spin, frequency(pitch) / @sample_rate)
}

// Whether each row's sine wave has the pitch and the amplitude of its tone, or is silent for none.
pub spec fn Synth.is_playing(self, tones: [Tone?]) -> Bool {
  require tones.size == row_count

  every row in 0..row_count { @is_playing_on(row, tones[row], amplitudes_of(tones)[row]) }
}

spec fn Synth.is_playing_on(self, row: Row, tone: Tone?, amplitude: Int) -> Bool {
  @voices[row].level == F64(amplitude) / F64(full_scale)
    and if tone is some(it) { @is_heard_at(row, it.pitch()) } else { @is_silent_on(row) }
}

pub fn Synth.new(sample_rate: F64) -> Synth {
  // Tones that all began in step would add up to a thump.
  voices = List.filled_by(row_count, row => Voice { phase: F64(row * row) / F64(2 * row_count) })
  Synth { sample_rate, voices }
}

// Fills a block with a glide from the last tones to these.
pub fn Synth.render(edit self, tones: [Tone?], edit block: [F32]) {
  require tones.size == row_count
  claim @is_playing(tones)
  claim identical(@sample_rate, old @sample_rate)

  // Once the last tones have faded, a bare column is silence.
  claim if every row in 0..row_count { tones[row] is none and (old self).is_silent_on(row) } {
    every sample in block { sample == 0.0 }
  }

  block.fill(0.0)
  for row, amplitude in amplitudes_of(tones) {
    invariant every done in 0..row {
      @is_playing_on(done, tones[done], amplitudes_of(tones)[done])
    }

    edit voice = @voices[row]
    if tones[row] is some(tone) {
      prove F64(amplitude) / F64(full_scale) > 0.0
      voice.glide(
        edit block,
        F64(amplitude) / F64(full_scale),
        frequency(tone.pitch()) / @sample_rate,
      )
    } else if voice.level > 0.0 {
      spin = voice.spin
      voice.glide(edit block, 0.0, spin)
    }
  }
}
