// Plays a piece sample by sample. It lives on the audio thread, and follows the page's cues.
import ./piece { Piece, Speed }
import ./pitch { row_count }
import ./sightline { Sightline, Tone, tones_at }
import ./synth { Synth }
import ./water { Across, Water, grains_per_tile, pool_width }

// The line is `holding` when it stands at one place, but is heard.
pub type Motion = silent | holding | scanning

// `place` is how far the line has come, in grains, and `swell` is as for Water.
pub data Cue { motion: Motion = :silent, place: F64 = 0.0, swell: F64 = 1.0 }

// Where the line is after some seconds, having gone round as often as it needs to.
pub fn moved_on(place: F64, speed: Speed, seconds: F64) -> F64 {
  (place + seconds * F64(speed * grains_per_tile)).floor_mod(F64(pool_width))
}

pub fn time_at(place: F64) -> Across {
  claim if 0.0 <= place < F64(pool_width) { F64(result) <= place < F64(result + 1) }

  place.to_int_clamped(0, pool_width - 1)
}

// The tones are read afresh this often, and glide in between.
const readings_a_second = 125.0

// Cues come a little early or late, and to follow each one exactly would make the rhythm limp.
// This is less than the shortest column lasts, so the sound is never left a column from the line.
const seconds_of_slack = 0.05

// `block` has the samples since the last reading, of which `used` have been played.
pub type Player {
  piece: Piece,
  cue: Cue,
  synth: Synth,
  block: List<F32>,
  used: Size,
  seconds_a_block: F64,
}
  claim 0 < @block.size and @used <= @block.size

pub fn Player.new(sample_rate: F64) -> Player {
  size = (sample_rate / readings_a_second).to_int_clamped(1, 10_000)
  Player {
    piece: Piece(),
    cue: Cue {},
    synth: Synth(sample_rate),
    block: List.filled(size, F32(0.0)),
    used: size,
    seconds_a_block: F64(size) / sample_rate,
  }
}

pub fn Player.load(edit self, take piece: Piece) {
  claim identical(self, Player { ..old self, piece })

  @piece = piece
}

pub fn Player.follow(edit self, cue: Cue) {
  claim identical(self, Player { ..old self, cue: @cue })

  // It takes up all of a cue, except that a line which goes on scanning may keep its place.
  claim identical(@cue, cue)
    or (cue.motion == :scanning
      and old @cue.motion == :scanning
      and identical(@cue, Cue { ..cue, place: old @cue.place }))

  // Even then, it follows a line that's a column or more away, whichever way round.
  spec apart = (cue.place - old @cue.place).abs()
  claim if F64(grains_per_tile) <= apart <= F64(pool_width - grains_per_tile) {
    identical(@cue, cue)
  }

  gap = (cue.place - @cue.place).abs()
  is_close = min(gap, F64(pool_width) - gap) < moved_on(0.0, @piece.speed, seconds_of_slack)
  keeps_place = is_close and cue.motion == :scanning and @cue.motion == :scanning
  @cue = if keeps_place { Cue { ..cue, place: @cue.place } } else { cue }
}

pub fn Player.fill(edit self, edit samples: [F32]) {
  claim never panics
  claim identical(@piece, old @piece)

  // The samples go on from where the last call left off, and end with the newest block's.
  spec left = old @block.size - old @used
  claim every i in 0..min(samples.size, left) { identical(samples[i], (old @block)[old @used + i]) }
  claim every back in 1..=min(samples.size, @used) {
    identical(samples[samples.size - back], @block[@used - back])
  }

  // A line that stands still goes on playing what's under it.
  claim if samples.size > left and old @cue.motion != :scanning {
    @synth.is_playing((old self).tones())
  }

  for i in 0..samples.size {
    invariant if i <= left { identical(self, Player { ..old self, used: old @used + i }) }
    invariant if old @cue.motion != :scanning { identical(@cue, old @cue) }

    if @used == @block.size { @render_block() }
    samples[i] = @block[@used]
    @used += 1
  }
}

fn Player.render_block(edit self) {
  claim @synth.is_playing((old self).tones())
  claim identical(@piece, old @piece) and @used == 0 and @block.size == old @block.size
  claim identical(
    @cue,
    if old @cue.motion == :scanning {
      Cue { ..old @cue, place: moved_on(old @cue.place, old @piece.speed, old @seconds_a_block) }
    } else {
      old @cue
    },
  )

  // With still water, just the lit rows of the line's column sound, each at its own pitch.
  spec column = old @piece.mosaic.columns[time_at(old @cue.place) / grains_per_tile]
  claim if old @cue.motion != :silent and (old @cue.swell == 0.0 or old @piece.drips.is_empty()) {
    every row in 0..row_count {
      if column[row] is none { @synth.is_silent_on(row) } else { @synth.is_heard_at(row, F64(row)) }
    }
  }

  tones = @tones()
  @synth.render(tones, edit @block)
  @used = 0
  if @cue.motion == :scanning {
    @cue.place = moved_on(@cue.place, @piece.speed, @seconds_a_block)
  }
}

fn Player.tones(self) -> List<Tone?> {
  claim result.size == row_count
  claim if @cue.motion == :silent {
    every tone in result { tone is none }
  }

  // Otherwise they're the tiles that are seen along the line, through the water as it is just then.
  spec now = time_at(@cue.place)
  spec line = Sightline.through(Water.at(now, @piece.drips, @cue.swell), now)
  claim if @cue.motion != :silent {
    every row in 0..row_count { result[row] == line.tone_of(row, @piece.mosaic) }
  }

  if @cue.motion == :silent { return List<Tone?>.filled(row_count, none) }
  time = time_at(@cue.place)
  tones_at(time, @piece.mosaic, Water.at(time, @piece.drips, @cue.swell))
}
