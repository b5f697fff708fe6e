// What's seen through the water along one upright line.
//
// This is the only place where the water meets the floor. The picture is a sightline for each
// column of pixels, and the sound is the sightline under the scanning line, so they bend alike.
import ./mosaic { Brightness, Mosaic, Spot }
import ./pitch { Row, row_count }
import ./water { Across, Up, Water, grains_per_tile, in_tiles, middle_of, pool_height, pool_width }

// The water is measured twice a tile, and the view runs straight from each knot to the next.
const knot_gap = grains_per_tile / 2
const top_knot = pool_height / knot_gap

// Where ripples pile up, a stretch of floor may be magnified this many times and no more.
const most_magnified = 4
const least_rise = knot_gap / most_magnified

// The point on the floor that's seen at one height.
data Knot { across: Across, up: Int, crest: u8 } where 0 <= up <= pool_height

pub type Sightline { knots: List<Knot> }
  claim @knots.size == top_knot + 1
  // However the ripples pile up, the rows stay in the pool and in order, so each is seen just once.
  claim @knots[0].up == 0 and @knots[top_knot].up == pool_height
  claim every i in 0..top_knot { @knots[i].up < @knots[i + 1].up }

pub fn Sightline.through(water: Water, across: Across) -> Sightline {
  claim if water.is_still() { result.is_straight(across) }

  var knots = List<Knot>()
  for i in 0..=top_knot {
    bend = water.bend_at(across, i * knot_gap)
    lowest = if i == top_knot {
      pool_height
    } else if i == 0 {
      0
    } else {
      knots[i - 1].up + least_rise
    }

    highest = if i == 0 { 0 } else { pool_height - (top_knot - i) * least_rise }
    knots.push(Knot {
      across: (across + bend.across).clamp(0, pool_width - 1),
      up: (i * knot_gap + bend.up).clamp(lowest, highest),
      crest: bend.crest,
    })
  }

  Sightline { knots }
}

pub spec fn Sightline.is_straight(self, across: Across) -> Bool {
  every i, knot in @knots { knot.across == across and knot.up == i * knot_gap }
}

// How far across the floor the point is that's seen at a height.
pub fn Sightline.floor_across(self, height: Up) -> Across {
  knot = height / knot_gap
  blend(@knots[knot].across, @knots[knot + 1].across, height % knot_gap)
}

// How far up the floor the point is that's seen at a height.
pub fn Sightline.floor_up(self, height: Up) -> Up {
  knot = height / knot_gap
  blend(@knots[knot].up, @knots[knot + 1].up, height % knot_gap)
}

pub fn Sightline.crest_at(self, height: Up) -> Int {
  knot = height / knot_gap
  blend(@knots[knot].crest, @knots[knot + 1].crest, height % knot_gap)
}

fn blend(from: Int, to: Int, part: Int) -> Int { (from * (knot_gap - part) + to * part) / knot_gap }

// The spot on the floor that's seen at a height.
pub fn Sightline.spot_at(self, height: Up) -> Spot {
  Spot { column: @floor_across(height) / grains_per_tile, row: @floor_up(height) / grains_per_tile }
}

// The height at which the middle of a row is seen.
pub fn Sightline.height_of(self, row: Row) -> Up {
  claim result > 0 and @floor_up(result - 1) < middle_of(row) <= @floor_up(result)
  claim @spot_at(result).row == row

  var below: Up = 0, above: Up = pool_height - 1
  while above - below > 1 {
    halfway = (below + above) / 2
    if @floor_up(halfway) < middle_of(row) { below = halfway } else { above = halfway }
  }

  above
}

// So two tones never meet or cross.
pub proof fn higher_rows_are_seen_higher(line: Sightline, lower: Row, higher: Row) {
  require lower < higher
  claim line.height_of(lower) < line.height_of(higher)

  if line.height_of(higher) <= line.height_of(lower) {
    floor_rises(line, line.height_of(higher), line.height_of(lower))
  }
}

proof fn floor_rises(line: Sightline, low: Up, high: Up) {
  require low <= high
  decreases high - low
  claim line.floor_up(low) <= line.floor_up(high)

  if low < high { floor_rises(line, low, high - 1) }
}

// A pure tone, whose pitch is the height at which its tile is seen.
pub data Tone { height: Up, brightness: Brightness }

// In rows, so it's a whole number in still water.
pub fn Tone.pitch(self) -> F64 {
  claim every row: Row {
    if @height == middle_of(row) { identical(result, F64(row)) }
  } by {
    whole_tiles_are_exact(row)
  }

  in_tiles(@height - middle_of(0))
}

proof fn whole_tiles_are_exact(row: Row) {
  claim identical(in_tiles(row * grains_per_tile), F64(row))
}

// What a row sounds like on this line, or none if it's seen to be bare there.
pub fn Sightline.tone_of(self, row: Row, mosaic: Mosaic) -> Tone? {
  // What's heard at a pitch is what's seen at that height, and no lit row goes unheard.
  claim if result is some(tone) {
    @spot_at(tone.height).row == row
      and mosaic.tile_at(@spot_at(tone.height))?.brightness == tone.brightness
  }

  claim (result is none) == (mosaic.tile_at(@spot_at(@height_of(row))) is none)

  height = @height_of(row)
  tile = try mosaic.tile_at(@spot_at(height))
  Tone { height, brightness: tile.brightness }
}

// The tone of each row, from the bottom up, where the scanning line is.
pub fn tones_at(time: Across, mosaic: Mosaic, water: Water) -> List<Tone?> {
  claim result.size == row_count
  claim every row in 0..row_count {
    result[row] == Sightline.through(water, time).tone_of(row, mosaic)
  }

  // With still water, each column sounds exactly its lit rows.
  claim if water.is_still() {
    every row in 0..row_count {
      result[row] == mosaic.columns[time / grains_per_tile][row].map(tile => {
        Tone { height: middle_of(row), brightness: tile.brightness }
      })
    }
  }

  line = Sightline.through(water, time)
  List.filled_by(row_count, row => line.tone_of(row, mosaic))
}
