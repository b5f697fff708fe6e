import ./builders { held_on, mosaic_where }
import ./colors { luminance_of }
import ./mosaic { Glaze, Mosaic, Spot, Tile, column_count }
import ./pitch { row_count }
import ./sightline { tones_at }
import ./water { Across, Drip, Ripple, middle_of }

fn red_of(pixel: u32) -> Int { Int(pixel & 0xff) }

test "in still water a tile is painted in its own square, and nowhere else" {
  var mosaic = Mosaic()
  mosaic.set(Spot { column: 2, row: 47 }, Tile { brightness: 5, glaze: :gold })
  pixels = paint(Floor.of(mosaic), Water.at(0, [], 1.0), 256, 192)
  for i, pixel in pixels {
    expect (red_of(pixel) > 100) == (8 <= i % 256 < 12 and i / 256 < 4)
  }
}

const pixels_per_row = 64

// The pixels up the middle of a column, from the lowest.
fn column_painted(mosaic: Mosaic, water: Water, column: Int) -> List<u32> {
  height = row_count * pixels_per_row
  pixels = paint(Floor.of(mosaic), water, column_count, height)
  List.filled_by(height, up => pixels[(height - 1 - up) * column_count + column])
}

fn pitch_of(pixel: Int) -> F64 { (F64(pixel) + 0.5) / F64(pixels_per_row) - 0.5 }

// The pitch that's halfway up the bright part of a row's stripe.
fn center_painted(row: Int, water: Water, column: Int) -> F64 {
  pixels = column_painted(held_on(row), water, column)
  stripe = List.filled_by(pixels.size, up => up).filter(up => red_of(pixels[up]) > 128)
  stripe.sum(pitch_of) / F64(stripe.size)
}

// Nothing marks the middle of a tile, and where its stripe is stretched unevenly that's off center.
// But if the ripples are moved half a tile up, the hairline of grout over the row is bent just as
// the row's middle was, and that can be seen. So the middle is between these two pitches. They're
// none if the column is bent so far sideways that it runs in the grout.
fn middle_painted(row: Int, water: Water, column: Int) -> (F64, F64)? {
  raised = Water { ripples: water.ripples.map(it => Ripple { ..it, y: it.y + 0.5 }) }
  bare = column_painted(Mosaic(), raised, column)
  lower = column_painted(held_on(row), raised, column)
  upper = column_painted(held_on(row + 1), raised, column)
  ups = List.filled_by(bare.size, up => up)
  under = pitch_of(try ups.last_where(up => lower[up] != bare[up]))
  over = pitch_of(try ups.first_where(up => upper[up] != bare[up]))

  // The hairline is 0.03 rows thick, and may be magnified four times.
  if over - under > 0.15 { none } else { (under - 0.5, over - 0.5) }
}

fn pitch_heard(row: Int, water: Water, column: Int) -> F64 {
  tones = tones_at(middle_of(column), held_on(row), water)
  tones[row]?.pitch() else panic("the stripe is silent")
}

fn heavy_drip(column: Int, row: Int, falls_at: Int) -> Drip {
  Drip { spot: Spot { column, row }, falls_at, weight: :heavy }
}

test "a tone's pitch is the height at which its stripe is painted" {
  set_time_limit(2m)

  // A drip that's straight above the line bends the stripe only up and down there.
  var pitches = List<F64>()
  for falls_at in 10..30 {
    water = Water.at(middle_of(32), [heavy_drip(32, 30, falls_at)], 1.0)
    pitch = pitch_heard(20, water, 32)
    (low, high) = middle_painted(20, water, 32) else panic("the stripe can't be seen")
    expect low <= pitch <= high

    // Five columns after the fall, the rings' front is crossing the stripe, and stretches its upper
    // half much more than its lower.
    center = center_painted(20, water, 32)
    if falls_at == 27 {
      expect (center - pitch).is_near(0.17, 0.02)
    } else {
      expect pitch.is_near(center, 0.1)
    }

    pitches.push(pitch)
  }

  expect pitches.any(pitch => pitch > 20.3) and pitches.any(pitch => pitch < 19.7)
}

// Where some drips land, as the line crosses row 20 in column 32.
table Scene     | spots: List<(Int, Int)> {
  on_the_stripe | [(32, 20)]
  beside_it     | [(37, 20)]
  aslant        | [(27, 15)]
  crossing      | [(28, 24), (35, 17), (38, 22)]
  piled_up      | [(34, 23), (34, 23), (34, 23), (33, 22)]
}

test "a tone's pitch is its stripe's height beside a drip, aslant from one, and in a pile-up" {
  set_time_limit(2m)
  scene = each(Scene.on_the_stripe, Scene.beside_it, Scene.aslant, Scene.crossing, Scene.piled_up)
  var pitches = List<F64>()
  for falls_at in 18..30 {
    drips = scene.spots.map(((column, row)) => heavy_drip(column, row, falls_at))
    water = Water.at(middle_of(32), drips, 1.0)
    pitch = pitch_heard(20, water, 32)
    (low, high) = middle_painted(20, water, 32) else continue
    expect low <= pitch <= high
    pitches.push(pitch)
  }

  // Sideways bends put the line in the grout some of the time, but most of the twelve can be seen.
  expect pitches.size >= 7
  expect pitches.any(pitch => pitch > 20.3) and pitches.any(pitch => pitch < 19.7)
}

// Compares the picture with the sound along seven lines, over a floor that's lit like a chessboard.
// Returns how many of the rows that it compared were bent in from another column.
fn compare_on_chessboard(water: Water) -> Int {
  lines = 7
  (full, board) = (mosaic_where((_, _) => true), mosaic_where((x, y) => (x + y) % 2 == 0))

  // With a pixel for each grain, a tone's height is just one pixel's.
  [of_full, of_board] = [full, board].map(it => paint(Floor.of(it), water, lines, pool_height))
    else panic("there are two")

  var strays = 0
  for x in 0..lines {
    time = (2 * x + 1) * pool_width / (2 * lines)
    on_board = tones_at(time, board, water)
    for row, tone in tones_at(time, full, water) {
      height = tone?.height else panic("a full floor has a gap")
      pixel = (pool_height - 1 - height) * lines + x
      is_heard = on_board[row] is not none
      expect not is_heard or on_board[row] == tone

      // The grout between two columns looks the same whatever is laid beside it.
      if red_of(of_full[pixel]) <= 128 { continue }
      expect (red_of(of_board[pixel]) > 128) == is_heard
      if is_heard != ((time / grains_per_tile + row) % 2 == 0) { strays += 1 }
    }
  }

  strays
}

test "a tile that's bent sideways onto the line is both seen and heard there" {
  expect compare_on_chessboard(Water.at(0, [], 1.0)) == 0
  expect compare_on_chessboard(Water.at(middle_of(32), [heavy_drip(32, 24, 20)], 1.0)) >= 10
  pile = List.filled(12, heavy_drip(32, 24, 20))
  expect compare_on_chessboard(Water.at(middle_of(32), pile, 1.0)) >= 10
}

type Drips = List<Drip> where it.size <= 12

test "under any ripples, a row is heard just where it's painted lit" (drips: Drips, time: Across) {
  set_time_limit(2m)
  _ = compare_on_chessboard(Water.at(time, drips, 1.0))
}

// Turning a color round for the canvas twice gives it back.
fn brightest_on_bare_floor(water: Water) -> F64 {
  pixels = paint(Floor.of(Mosaic()), water, 3 * column_count, 3 * row_count)
  pixels.map(it => luminance_of(for_canvas(it & 0xffffff))).max() else panic("there are pixels")
}

// The dimmest tiles give off 0.075, and the darkest that come out of the kiln a little over this.
const dimmest_tile = 0.063

test "where two ripples cross, the bare floor is still darker than any tile" {
  water = Water.at(middle_of(32), [heavy_drip(24, 20, 20), heavy_drip(40, 30, 24)], 1.0)
  expect brightest_on_bare_floor(water) < dimmest_tile
}

test "under any ripples, the bare floor is darker than a tile of any glaze, anywhere" (
  drips: Drips,
  time: Across,
  spot: Spot,
  glaze: Glaze,
) {
  set_time_limit(2m)
  var mosaic = Mosaic()
  mosaic.set(spot, Tile { brightness: 1, glaze })
  tile = luminance_of(Floor.of(mosaic).face_at(spot.column, spot.row).color)
  expect brightest_on_bare_floor(Water.at(time, drips, 1.0)) < dimmest_tile < tile
}
