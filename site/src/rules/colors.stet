// The colors of the tiles.
import ./mosaic { Glaze, Tile }

// As in CSS, such as 0xff8000 for orange.
pub type Color = u32

// Goes `part` 256ths of the way from one color to another. Red and blue are far enough apart in
// the word to be mixed together.
pub fn mix(from: Color, to: Color, part: u8) -> Color {
  (keep, add) = (256 - u32(part), u32(part))
  red_and_blue = ((from & 0xff00ff) *% keep +% (to & 0xff00ff) *% add) >> 8
  green = ((from & 0xff00) *% keep +% (to & 0xff00) *% add) >> 8
  (red_and_blue & 0xff00ff) | (green & 0xff00)
}

// Brightness is loudness, so every glaze gives off the same light at each step.
table shades_of(glaze: Glaze) -> [Color; 5] {
  :gold  => [0x744101, 0x986001, 0xbb831a, 0xdbaa35, 0xf8d14f]
  :coral => [0x8b2b36, 0xb54945, 0xe26955, 0xfb9777, 0xfbcab4]
  :lilac => [0x554285, 0x7b5da9, 0xa67cd0, 0xd49bf6, 0xeec7fb]
  :aqua  => [0x15517c, 0x1f739e, 0x2c98c1, 0x3cbfe3, 0x6fe4fb]
  :jade  => [0x025944, 0x077b59, 0x34a072, 0x5dc58a, 0x83eaa1]
}

pub fn color_of(tile: Tile) -> Color { shades_of(tile.glaze)[tile.brightness - 1] }

// The red, green and blue of a tile, for a style.
pub fn parts_of(tile: Tile) -> (Int, Int, Int) {
  color = Int(color_of(tile))
  (color >> 16, (color >> 8) & 0xff, color & 0xff)
}
