// Plays a piece sample by sample. It lives on the audio thread, and follows the page's cues.
import ./piece { Piece, Speed }
import ./pitch { row_count }
import ./sightline { Tone, tones_at }
import ./synth { Synth }
import ./water { Across, Water, grains_per_tile, pool_width }

// The line is `holding` when it stands at one place, but is heard.
pub type Motion = silent | holding | scanning

// `place` is how far the line has come, in grains, and `swell` is as for Water.
pub data Cue { motion: Motion = :silent, place: F64 = 0.0, swell: F64 = 1.0 }

// Where the line is after some seconds, having gone round as often as it needs to.
pub fn moved_on(place: F64, speed: Speed, seconds: F64) -> F64 {
  (place + seconds * F64(speed * grains_per_tile)).floor_mod(F64(pool_width))
}

pub fn time_at(place: F64) -> Across { place.to_int_clamped(0, pool_width - 1) }

// The tones are read afresh this often, and glide in between.
const readings_a_second = 125.0

// Cues come a little early or late, and to follow each one exactly would make the rhythm limp.
// This is less than the shortest column lasts, so a move by hand is always followed.
const seconds_of_slack = 0.05

// `block` has the samples since the last reading, of which `used` have been played.
pub type Player {
  piece: Piece,
  cue: Cue,
  synth: Synth,
  block: List<F32>,
  used: Size,
  seconds_a_block: F64,
}

pub fn Player.new(sample_rate: F64) -> Player {
  size = (sample_rate / readings_a_second).to_int_clamped(1, 10_000)
  Player {
    piece: Piece(),
    cue: Cue {},
    synth: Synth(sample_rate),
    block: List.filled(size, F32(0.0)),
    used: size,
    seconds_a_block: F64(size) / sample_rate,
  }
}

pub fn Player.load(edit self, take piece: Piece) { @piece = piece }

pub fn Player.follow(edit self, cue: Cue) {
  gap = (cue.place - @cue.place).abs()
  is_close = min(gap, F64(pool_width) - gap) < moved_on(0.0, @piece.speed, seconds_of_slack)
  keeps_place = is_close and cue.motion == :scanning and @cue.motion == :scanning
  @cue = if keeps_place { Cue { ..cue, place: @cue.place } } else { cue }
}

pub fn Player.fill(edit self, edit samples: [F32]) {
  claim identical(@piece, old @piece)

  for i in 0..samples.size {
    if @used == @block.size { @render_block() }
    samples[i] = @block[@used]
    @used += 1
  }
}

fn Player.render_block(edit self) {
  tones = @tones()
  @synth.render(tones, edit @block)
  @used = 0
  if @cue.motion == :scanning {
    @cue.place = moved_on(@cue.place, @piece.speed, @seconds_a_block)
  }
}

fn Player.tones(self) -> List<Tone?> {
  if @cue.motion == :silent { return List<Tone?>.filled(row_count, none) }
  time = time_at(@cue.place)
  tones_at(time, @piece.mosaic, Water.at(time, @piece.drips, @cue.swell))
}
