// Keeps a canvas showing the floor through the water.
import browser
import ../rules/floor { Floor }
import ../rules/mosaic { column_count }
import ../rules/picture
import ../rules/pitch { row_count }
import ../rules/water { Water }
import ../state/offers
import ../state/studio
import ../state/tools
import ../state/transport
import ../state/tuning

pub view FloorCanvas() {
  // Outlines would flicker about during a stroke, as each new tile changes the note.
  live outlines = if offers.is_outlined and not tools.is_in_stroke { offers.tiles } else { [] }
  live floor = Floor.of(studio.piece.mosaic, outlines: @outlines, scale: tuning.scale)

  // A moving picture has to be quick, and a resting one sharp.
  live pixels_per_tile = if transport.is_moving { 12 } else { 20 }

  task repaint {
    restart on @floor, transport.water, @pixels_per_tile

    await next_draw()
    paint(@floor, transport.water, @pixels_per_tile)
  }

  <canvas id="floor" aria-hidden="true"></canvas>
}

fn paint(floor: Floor, water: Water, pixels_per_tile: Size) {
  (width, height) = (column_count * pixels_per_tile, row_count * pixels_per_tile)
  canvas = document.element("canvas#floor")
  if canvas.width != width {
    canvas.width = width
    canvas.height = height
  }

  pen = canvas.get_context("2d") else return
  pixels = Uint32Array(picture.paint(floor, water, width, height))
  pen.put_image_data(ImageData(Uint8ClampedArray(pixels.buffer), width, height), 0, 0)
}
