// How far a drip swings the flat tones near it, wherever it lands.
import ./builders { held_on, mosaic_where, piece_of }
import ./ear { Warble, samples_of, warble_heard }
import ./mosaic { Spot, column_count }
import ./pitch { Row, frequency, row_count }
import ./recording { wav_of }
import ./sightline { tones_at }
import ./water { Drip, Water, Weight, pool_width }

// In cents, for the tone that the drip lands on.
table least_swing(weight: Weight) -> F64 {
  :light  => 40.0
  :medium => 60.0
  :heavy  => 90.0
}

// The warble by a wall may be gentler, but it still swings this many cents.
const least_swing_by_wall = 10.0

fn is_by_wall(tile: Int, span: Int) -> Bool { tile < 4 or tile >= span - 4 }

// A drip that's timed as a click times it.
fn clicked(column: Int, row: Int, weight: Weight) -> Drip {
  Drip { spot: Spot { column, row }, falls_at: max(column - 4, 0), weight }
}

// Each row's warble over a lap, read about as seldom as the player does at its fastest.
fn warbles_under(drip: Drip) -> List<Warble> {
  piece = piece_of(mosaic_where((_, _) => true), [drip])
  var cents = List.filled(row_count, List<F64>())
  for time in 0..pool_width by 32 {
    for row, tone in tones_at(time, piece.mosaic, Water.at(time, piece.drips, 1.0)) {
      pitch = tone?.pitch() else panic("a held tone has a gap")
      cents[row].push(100.0 * (pitch - F64(row)))
    }
  }

  cents.map(it => Warble.of(it))
}

fn expect_warbles_around(spot: Spot) {
  is_drip_by_wall = is_by_wall(spot.column, column_count) or is_by_wall(spot.row, row_count)
  var lighter_swing = 0.0
  for weight in Weight.all {
    warbles = warbles_under(clicked(spot.column, spot.row, weight))
    for row in max(spot.row - 8, 0)..min(spot.row + 9, row_count) {
      least = if is_drip_by_wall or is_by_wall(row, row_count) {
        least_swing_by_wall
      } else if row == spot.row {
        least_swing(weight)
      } else {
        least_swing(weight) / 2.0
      }

      expect warbles[row].swing() >= least
      expect warbles[row].goes_both_ways()
    }

    expect warbles[spot.row].swing() > lighter_swing
    lighter_swing = warbles[spot.row].swing()
  }
}

test "a drip warbles the tone that it lands on, and those within eight rows" (spot: Spot) {
  set_time_limit(2m)
  expect_warbles_around(spot)
}

test "the warble never vanishes by a wall, and is at full strength just clear of one" {
  set_time_limit(2m)
  for column in [0, 4, 59, 62, 63] {
    for row in [0, 4, 8, 39, 43, 47] { expect_warbles_around(Spot { column, row }) }
  }
}

// How many columns before the line reaches it a drip falls.
type Lead = Int where 1 <= it <= 16

test "a drip that falls sooner or later still warbles" (spot: Spot, lead: Lead, weight: Weight) {
  set_time_limit(2m)
  falls_at = max(spot.column - lead, 0)
  expect warbles_under(Drip { spot, falls_at, weight })[spot.row].goes_both_ways()
}

// The warble of one held tone, measured from the samples of its recording.
fn recorded(row: Row, drips: [Drip]) -> Warble {
  samples = samples_of(wav_of(piece_of(held_on(row), drips), 1.0))
  warble_heard(samples[..8 * 22_050], frequency(F64(row)))
}

const a4 = 16

test "in a recording, a heavier drip on A4 swings it further" {
  warbles = Weight.all.map(weight => recorded(a4, [clicked(24, a4, weight)]))
  for i, weight in Weight.all {
    expect warbles[i].swing() >= least_swing(weight)
    expect warbles[i].goes_both_ways()
  }

  expect warbles[0].swing() < warbles[1].swing() < warbles[2].swing()
}

test "in a recording, a drip on any row from C♯4 to F5 warbles A4" {
  set_time_limit(2m)
  for weight in Weight.all {
    for row in a4 - 8..=a4 + 8 {
      warble = recorded(a4, [clicked(24, row, weight)])
      expect warble.swing() >= least_swing(weight) / 2.0
      expect warble.goes_both_ways()
    }
  }
}

test "in a recording, a drip by a wall still warbles its tone" {
  expect recorded(0, [clicked(24, 0, :medium)]).swing() >= 10.0
  expect recorded(47, [clicked(24, 47, :medium)]).swing() >= 10.0
  expect recorded(a4, [clicked(0, a4, :medium)]).swing() >= 20.0
  expect recorded(a4, [clicked(63, a4, :medium)]).swing() >= 20.0
}

test "in a recording, four heavy drips along a tone don't cancel out" {
  warble = recorded(a4, [12, 24, 36, 48].map(column => clicked(column, a4, :heavy)))
  expect warble.swing() >= least_swing(:heavy)
  expect warble.goes_both_ways()
}

test "in a recording, a drip in the last column warbles a tone eight rows away" {
  for weight in Weight.all {
    warble = recorded(a4, [clicked(63, a4 + 8, weight)])
    expect warble.swing() >= least_swing_by_wall
    expect warble.goes_both_ways()
  }
}
