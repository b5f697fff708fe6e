expect mix(0xff0040, 0x00ff80, 0) == 0xff0040
expect mix(0xff0040, 0x00ff80, 64) == 0xbf3f50

fn light_of(part: u32) -> F64 { ((F64(part & 0xff) / 255.0 + 0.055) / 1.055).pow(2.4) }

pub fn luminance_of(color: Color) -> F64 {
  0.2126 * light_of(color >> 16) + 0.7152 * light_of(color >> 8) + 0.0722 * light_of(color)
}

test "tiles that are as loud as each other are as bright" (tile: Tile) {
  wanted = [0.075, 0.15, 0.27, 0.44, 0.66][tile.brightness - 1]
  expect luminance_of(color_of(tile)).is_near(wanted, 0.005)
}
