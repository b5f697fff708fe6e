import ./mosaic { Mosaic, Spot, Tile, column_count }
import ./sightline { tones_at }
import ./water { Drip, middle_of }

fn red_of(pixel: u32) -> Int { Int(pixel & 0xff) }

test "in still water a tile is painted in its own square, and nowhere else" {
  var mosaic = Mosaic()
  mosaic.set(Spot { column: 2, row: 47 }, Tile { brightness: 5, glaze: :gold })
  pixels = paint(Floor.of(mosaic), Water.at(0, [], 1.0), 256, 192)
  for i, pixel in pixels {
    expect (red_of(pixel) > 100) == (8 <= i % 256 < 12 and i / 256 < 4)
  }
}

test "a tone's pitch is the height at which its stripe is painted" {
  var mosaic = Mosaic()
  for column in 0..column_count {
    mosaic.set(Spot { column, row: 20 }, Tile { brightness: 5, glaze: :gold })
  }

  // A drip that's straight above the line bends the stripe only up and down there.
  var pitches = List<F64>()
  for falls_at in 10..30 {
    time = middle_of(32)
    drip = Drip { spot: Spot { column: 32, row: 30 }, falls_at, weight: :heavy }
    water = Water.at(time, [drip], 1.0)
    pixels = paint(Floor.of(mosaic), water, 64, 48 * 32)
    stripe = List.filled_by(48 * 32, y => y).filter(y => red_of(pixels[y * 64 + 32]) > 128)
    middle = 47.5 - (F64(stripe.sum()) / F64(stripe.size) + 0.5) / 32.0
    tone = tones_at(time, mosaic, water)[20] else panic("the stripe is silent")

    // A stripe that's magnified nearly twice over can be stretched unevenly, so that its tile's
    // middle is off center.
    thickness = F64(stripe.size) / 32.0
    expect tone.pitch().is_near(middle, if thickness < 1.5 { 0.1 } else { thickness / 6.0 })
    pitches.push(tone.pitch())
  }

  expect pitches.any(pitch => pitch > 20.3) and pitches.any(pitch => pitch < 19.7)
}
