// The surface of the pool. It depends only on the drips and the time, and never sees a tile.
//
// The scanning line is the clock, so a time is just how far across the pool the line has come.
import ./mosaic { ColumnIndex, Spot, column_count }
import ./pitch { row_count }
import ./wave { sine }

// Places are whole numbers of grains, so that claims about them can be exact.
pub const grains_per_tile = 256
pub const pool_width = column_count * grains_per_tile
pub const pool_height = row_count * grains_per_tile

pub type Across = Int where 0 <= it < pool_width
pub type Up = Int where 0 <= it < pool_height

// The middle of a column or a row, in grains.
pub fn middle_of(tile: Int) -> Int { tile * grains_per_tile + grains_per_tile / 2 }

pub fn in_tiles(grains: Int) -> F64 { F64(grains) / F64(grains_per_tile) }

// `reach` and `wavelength` are in tiles. `rate` is in waves, and `life` in columns, of the line's
// travel. A life is shorter than a lap, so a drip's ripple is gone before it falls again.
pub table Weight | label: Str | reach: F64 | wavelength: F64 | rate: F64 | life: F64 {
  light          | "Light"    | 0.5        | 4.0             | 0.7       | 18.0
  medium         | "Medium"   | 0.7        | 5.5             | 0.5       | 26.0
  heavy          | "Heavy"    | 1.1        | 7.5             | 0.33      | 36.0
}

// A drip lands over `spot`, as the line enters the column `falls_at`.
pub data Drip { spot: Spot, falls_at: ColumnIndex, weight: Weight }

// How many columns ago it fell. The piece is a loop, so that may have been on the lap before.
pub fn Drip.age_at(self, time: Across) -> F64 {
  in_tiles((time - @falls_at * grains_per_tile).floor_mod(pool_width))
}

// One drip's rings at one moment. They lie between `front` and `front - breadth` from the center.
pub data Ripple {
  x: F64,
  y: F64,
  front: F64,
  breadth: F64,
  wavelength: F64,
  phase: F64,
  reach: F64,
}

const tiles_spread_per_column = 1.7
const waves_per_ripple = 5.0

// In its first column, a splash throws the rings this many tiles further. So even from a click in
// the last column, they're well past a tone eight rows away before the line goes round.
const splash = 3.0

fn ripple_of(drip: Drip, time: Across, swell: F64) -> Ripple? {
  age = drip.age_at(time)
  weight = drip.weight
  if age >= weight.life { return none }
  spent = age / weight.life
  Ripple {
    x: in_tiles(middle_of(drip.spot.column)),
    y: in_tiles(middle_of(drip.spot.row)),
    front: age * tiles_spread_per_column + splash * min(age, 1.0),
    breadth: weight.wavelength * waves_per_ripple,
    wavelength: weight.wavelength,
    phase: age * weight.rate,
    reach: weight.reach * (1.0 - spent * spent) * swell,
  }
}

// How strong the rings are at a distance from the center. They rise quickly behind the front, and
// then die away.
fn Ripple.strength_at(self, distance: F64) -> F64 {
  behind = @front - distance
  rise = min(behind / (0.6 * @wavelength), 1.0)
  rise * rise * (3.0 - 2.0 * rise) * (1.0 - behind / @breadth)
}

pub data Water { ripples: List<Ripple> }

// `swell` scales the ripples, from 0 for still water to 1 for their full height.
pub fn Water.at(time: Across, drips: [Drip], swell: F64) -> Water {
  claim if drips.is_empty() or swell == 0.0 { result.is_still() }

  if swell == 0.0 { return Water { ripples: [] } }
  Water { ripples: drips.filter_map(drip => ripple_of(drip, time, swell)) }
}

pub fn Water.is_still(self) -> Bool { @ripples.is_empty() }

pub const level_crest = 128

// How far the surface bends a look at one point, in grains. `crest` is how high the water stands
// there, for lighting the picture.
pub data Bend { across: Int = 0, up: Int = 0, crest: u8 = level_crest }

pub fn Water.bend_at(self, across: Int, up: Int) -> Bend {
  claim if @is_still() { result.across == 0 and result.up == 0 }

  if @is_still() { return Bend {} }
  (x, y) = (in_tiles(across), in_tiles(up))
  var bend_x = 0.0, bend_y = 0.0, crest = 0.0
  for ripple in @ripples {
    (dx, dy) = (x - ripple.x, y - ripple.y)
    distance = (dx * dx + dy * dy).sqrt()
    if not (ripple.front - ripple.breadth < distance < ripple.front) { continue }
    strength = ripple.strength_at(distance) * ripple.reach
    turns = distance / ripple.wavelength - ripple.phase
    (slope, height) = (strength * sine(turns), strength * sine(turns + 0.25))

    // The added tile keeps the very center smooth, where the rings have no direction.
    per_tile = 1.0 / (distance + 1.0)
    (outward_x, outward_y) = (dx * per_tile, dy * per_tile)

    // A ring's slope bends the view outward, which beside the drip is along a row and changes no
    // pitch. So there its height bends the view up and down instead. The two are a quarter wave
    // apart, so they never cancel.
    bend_x += slope * outward_x
    bend_y += slope * outward_y + height * (1.0 - outward_y * outward_y)
    crest += height * 7.0 / ripple.wavelength
  }

  Bend {
    across: in_grains(bend_x * calm_by_wall(x, column_count)),
    up: in_grains(bend_y * calm_by_wall(y, row_count)),
    crest: u8(((1.0 + crest) * F64(level_crest)).to_int_clamped(0, 255)),
  }
}

// Water can't move through a wall, so the bend toward one fades over the last two tiles.
fn calm_by_wall(place: F64, span: Int) -> F64 { min(min(place, F64(span) - place) / 2.0, 1.0) }

fn in_grains(tiles: F64) -> Int {
  (tiles * F64(grains_per_tile)).round().to_int_clamped(-pool_width, pool_width)
}
