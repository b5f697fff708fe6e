// The scanning line and the surface. The picture and the sound both follow these.
import ../rules/mosaic { ColumnIndex }
import ../rules/player { Cue, Motion, moved_on, time_at }
import ../rules/water { Water, grains_per_tile, middle_of }
import ./studio

pub var is_playing = false

// The page opens partway through a ripple, to show what it's for.
var place = F64(middle_of(39))
var placed_at = Clock.monotonic()

pub live time = time_at(@place)
pub live column = @time / grains_per_tile

// Where the line was last set going from, until the sound has been told to begin there.
var unheard_start: F64? = none

// How much longer the line has to wait at its start, for that sound to reach the ear.
var seconds_to_wait = 0.0

pub fn toggle() {
  advance_line()
  @unheard_start = @place
  @is_playing = not @is_playing
  unsettle()
  sound_briefly.stop()
}

// How many times the line has been moved by hand.
pub var seeks = 0

pub fn seek(to: ColumnIndex) {
  advance_line()
  @place = F64(middle_of(to))
  @unheard_start = @place
  @seeks += 1
  unsettle()
}

// Lets the artist hear a column that they're working on, unless the piece is playing.
pub fn audition(heard: ColumnIndex) {
  if @is_playing { return }
  seek(heard)
  settle()
  sound_briefly()
}

// Moves the line on to where the clock says that it is.
fn advance_line() {
  now = Clock.monotonic()
  if @is_playing {
    seconds = (now - @placed_at).float_seconds()
    waited = min(seconds, @seconds_to_wait)
    @seconds_to_wait -= waited
    @place = moved_on(@place, studio.piece.speed, seconds - waited)
  }

  @placed_at = now
}

task scan {
  run while @is_playing

  loop {
    _ = await Window.next_frame()
    advance_line()
  }
}

// While the line is paused, this lets it be heard for a moment.
pub action sound_briefly() {
  restart if running

  await sleep(600ms)
}

pub live motion: Motion = if @is_playing {
  :scanning
} else if sound_briefly.running {
  :holding
} else {
  :silent
}

// The artist can still the water, to compare the piece with and without its ripples.
pub var is_stilled = false

pub fn set_stilled(is_on: Bool) {
  @is_stilled = is_on
  unsettle()
}

// Frozen ripples would be in the way of work on the tiles, so paused water settles for that.
var is_settled = false

pub fn settle() { @is_settled = not @is_playing }

pub fn unsettle() { @is_settled = false }

pub var swell = 1.0
live wanted_swell = if @is_stilled or @is_settled { 0.0 } else { 1.0 }

pub live water = Water.at(@time, studio.piece.drips, @swell)
pub live is_moving = @is_playing or @swell != @wanted_swell

const milliseconds_to_settle = 250.0

task ease_swell {
  run while @swell != @wanted_swell

  var last_frame = await Window.next_frame()
  loop {
    now = await Window.next_frame()
    step = (now - last_frame) / milliseconds_to_settle
    last_frame = now
    @swell = @wanted_swell.clamp(@swell - step, @swell + step)
  }
}

// A hidden tab has no frames to ease the water by, but it's still heard.
task finish_swell {
  run while @swell != @wanted_swell
  restart on @wanted_swell

  await sleep(500ms)
  @swell = @wanted_swell
}

// What to start playing now, if it will take `delay` seconds to reach the ear. This goes by the
// clock, since a hidden tab has no frames.
pub fn cue(delay: F64) -> Cue {
  // The sound is told the same place and the same height of water as the picture has.
  claim identical(result.swell, @swell)
  claim if not @is_playing { time_at(result.place) == @time }

  // Play is heard from where the line started, and from then on the sound is `delay` ahead of it.
  claim if @is_playing {
    if old @unheard_start is some(start) {
      identical(result.place, start)
        and identical(@place, start)
        and identical(@seconds_to_wait, delay)
    } else {
      identical(result.place, moved_on(@place, studio.piece.speed, delay - @seconds_to_wait))
    }
  }

  advance_line()
  here = Cue { motion: @motion, place: @place, swell: @swell }
  if not @is_playing { return here }
  start = @unheard_start.take() else return Cue {
    ..here,
    place: moved_on(@place, studio.piece.speed, delay - @seconds_to_wait),
  }

  // The line goes back over any way that it went while the sound was being set up.
  @place = start
  @seconds_to_wait = delay
  Cue { ..here, place: start }
}
