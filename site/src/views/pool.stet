// The picture, and the scanning line over it.
import browser
import ../rules/floor { Floor }
import ../rules/mosaic { column_count }
import ../rules/picture
import ../rules/pitch { name_of, row_count }
import ../rules/sightline { tones_at }
import ../rules/water { Water, in_tiles }
import ../state/studio
import ../state/transport

pub view Pool() {
  live floor = Floor.of(studio.piece.mosaic)

  // A moving picture has to be quick, and a resting one sharp.
  live pixels_per_tile = if transport.is_moving { 12 } else { 20 }

  task repaint {
    restart on @floor, transport.water, @pixels_per_tile

    await next_draw()
    paint(@floor, transport.water, @pixels_per_tile)
  }

  <div class="pool">
    <canvas id="floor" aria-hidden="true"></canvas>
    <svg viewBox="0 0 {column_count} {row_count}" aria-hidden="true"><ScanningLine/></svg>
  </div>
}

fn paint(floor: Floor, water: Water, pixels_per_tile: Size) {
  (width, height) = (column_count * pixels_per_tile, row_count * pixels_per_tile)
  canvas = document.element("canvas#floor")
  if canvas.width != width {
    canvas.width = width
    canvas.height = height
  }

  pen = canvas.get_context("2d") else return
  pixels = Uint32Array(picture.paint(floor, water, width, height))
  pen.put_image_data(ImageData(Uint8ClampedArray(pixels.buffer), width, height), 0, 0)
}

// Each bead on the line is a tone, at the height of its pitch.
view ScanningLine() {
  live tones = tones_at(transport.time, studio.piece.mosaic, transport.water)

  <g class="scanner" transform="translate({in_tiles(transport.time)} 0)">
    <line class="halo" y2={row_count}/>
    <line y2={row_count}/>
    for row, tone in @tones key row {
      if tone is some(heard) {
        <circle
          cy={F64(row_count) - in_tiles(heard.height)}
          r={0.06 + 0.07 * F64(heard.brightness)}
        />
      }
    }
  </g>
}

// The rows of C and F are named, up the pool's left edge.
pub view PitchScale() {
  <div class="pitches" aria-hidden="true">
    for row in [0, 7, 12, 19, 24, 31, 36, 43] {
      <span style.bottom="{F64(row * 2 + 1) * 50.0 / F64(row_count)}%">{name_of(row)}</span>
    }
  </div>
}
