// The scanning line: where it is, and whether it's moving.
import ../rules/water { Across, Water, grains_per_tile, middle_of, pool_width }
import ./studio

pub var is_playing = false

// The page opens partway through a ripple, to show what it's for.
pub var time: Across = middle_of(42)

pub live column = @time / grains_per_tile
pub live water = Water.at(@time, studio.piece.drips, 1.0)

pub fn toggle() { @is_playing = not @is_playing }

pub fn seek(to: Across) { @time = to }

task scan {
  run while @is_playing

  var last_frame = await Window.next_frame()
  loop {
    now = await Window.next_frame()
    grains = (now - last_frame) / 1000.0 * F64(studio.piece.speed * grains_per_tile)
    last_frame = now
    @time = (@time + grains.round().to_int_clamped(0, Int.max_value() / 2)) % pool_width
  }
}
