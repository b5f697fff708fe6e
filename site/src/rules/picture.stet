// Paints the floor as it's seen through the water. It visits every pixel of every frame, so the
// page runs it as Wasm.
import ./colors { Color, mix }
import ./floor { Floor }
import ./sightline { Sightline }
import ./water { Up, Water, grains_per_tile, level_crest, pool_height, pool_width }

// How much of each part of a spot its tile covers. A tile is a rounded square with a soft edge,
// which keeps it smooth however the water bends it.
const grains_per_part = 4
const parts = grains_per_tile / grains_per_part
const tile_shape: List<u8> = List.filled_by(parts * parts, part => cover_at(part, 0.19))

const outline_shape: List<u8> =
  List.filled_by(parts * parts, part => { cover_at(part, 0.14) - cover_at(part, 0.05) })

// The square has a half width of 0.25 tiles, and is grown all round by `radius`.
fn cover_at(part: Int, radius: F64) -> u8 {
  outside = beyond_corner(part / parts).hypot(beyond_corner(part % parts)) - radius
  to_byte(0.5 - outside / 0.09)
}

fn beyond_corner(part: Int) -> F64 {
  max(((F64(part) + 0.5) / F64(parts) - 0.5).abs() - 0.25, 0.0)
}

const grout_color: Color = 0x020c15

// A crest gathers the sunlight into a bright band, and a trough casts a faint shadow.
const sunlight: Color = 0x2a7486

// A bare spot is silent, so no crest may make it as bright as the dimmest tile.
const most_sunlight = 0.46

const sunlight_by_crest: List<u8> = List.filled_by(256, crest => {
  height = F64(crest - level_crest) / F64(level_crest)
  to_byte(min(0.1 + 0.22 * height + 0.6 * max(height, 0.0).powi(2), most_sunlight))
})

fn to_byte(fraction: F64) -> u8 { u8((fraction * 255.0).to_int_clamped(0, 255)) }

fn color_seen(floor: Floor, line: Sightline, height: Up) -> Color {
  (across, up) = (line.floor_across(height), line.floor_up(height))
  face = floor.face_at(across / grains_per_tile, up / grains_per_tile)
  part = part_of(across) * parts + part_of(up)
  light = sunlight_by_crest[line.crest_at(height)]
  grout = mix(grout_color, sunlight, light / 2)

  // The sunlight keeps off the lit tiles, since their brightness has to be their loudness.
  match face.kind {
    :bare => mix(grout, mix(face.color, sunlight, light), tile_shape[part])
    :lit => mix(grout, face.color, tile_shape[part])
    :outlined => mix(grout, face.color, outline_shape[part])
  }
}

fn part_of(grains: Int) -> Int { grains % grains_per_tile / grains_per_part }

// What's painted at a height depends on no tile but the one that's heard there.
pub proof fn only_the_spot_seen_shows(a: Floor, b: Floor, line: Sightline, height: Up) {
  spec spot = line.spot_at(height)

  require a.face_at(spot.column, spot.row) == b.face_at(spot.column, spot.row)

  claim color_seen(a, line, height) == color_seen(b, line, height)
}

spec fn pixel_at(floor: Floor, water: Water, x: Int, y: Int, width: Size, height: Size) -> u32 {
  require 0 <= x < width, 0 <= y < height

  line = Sightline.through(water, middle_of_pixel(x, width, pool_width))
  for_canvas(color_seen(floor, line, middle_of_pixel(height - 1 - y, height, pool_height)))
}

// The pixels in rows from the top, as a canvas stores them.
export fn paint(floor: Floor, water: Water, width: Size, height: Size) -> List<u32> {
  // Each column of pixels is painted from the sightline that the sound would use there.
  claim result.size == width * height
  claim every x in 0..width {
    every y in 0..height {
      result[y * width + x] == pixel_at(floor, water, x, y, width, height)
    }
  }

  heights = List.filled_by(height, y => middle_of_pixel(height - 1 - y, height, pool_height))
  var pixels = List.filled(width * height, u32(0))
  for x in 0..width {
    line = Sightline.through(water, middle_of_pixel(x, width, pool_width))
    for y, seen_at in heights {
      invariant every left in 0..=x {
        every top in 0..height {
          if left < x or top < y {
            pixels[top * width + left] == pixel_at(floor, water, left, top, width, height)
          }
        }
      }

      pixels[y * width + x] = for_canvas(color_seen(floor, line, seen_at))
    }
  }

  pixels
}

fn middle_of_pixel(pixel: Int, pixels: Int, grains: Int) -> Int {
  claim if 0 <= pixel < pixels and grains > 0 {
    0 <= result < grains
      and 2 * pixels * result <= (2 * pixel + 1) * grains < 2 * pixels * (result + 1)
  }

  (2 * pixel + 1) * grains / (2 * pixels)
}

// A canvas has red in the lowest byte, and opacity in the highest.
fn for_canvas(color: Color) -> u32 {
  0xff00_0000 | ((color & 0xff) << 16) | (color & 0xff00) | (color >> 16)
}
