import ./builders { held_on }
import ./mosaic { Tile }
import ./water { Drip }

test "in still water a column sounds its own rows, from its first grain to its last" {
  var mosaic = Mosaic()
  mosaic.set(Spot { column: 3, row: 0 }, Tile { brightness: 2, glaze: :jade })
  mosaic.set(Spot { column: 3, row: 47 }, Tile { brightness: 5, glaze: :gold })
  heard = [767, 768, 1023, 1024].map(time => {
    tones_at(time, mosaic, Water.at(time, [], 1.0))
      .filter_map(tone => tone.map(it => (it.pitch(), it.brightness)))
  })

  expect heard[0].is_empty() and heard[3].is_empty()
  expect heard[1] == [(0.0, 2), (47.0, 5)] and heard[2] == heard[1]
}

test "a ripple turns a flat tone into a warble, which then settles" {
  mosaic = held_on(20)
  drip = Drip { spot: Spot { column: 18, row: 30 }, falls_at: 8, weight: :medium }
  var pitches = List<F64>()
  for time in 0..pool_width by 32 {
    tone = tones_at(time, mosaic, Water.at(time, [drip], 1.0))[20] else panic("the tone has a gap")
    pitches.push(tone.pitch())
  }

  expect pitches[..64].all(pitch => pitch == 20.0) and pitches[280..].all(pitch => pitch == 20.0)
  expect pitches.any(pitch => pitch > 20.3) and pitches.any(pitch => pitch < 19.7)
  expect pitches.all(pitch => 19.0 < pitch < 21.0)
}

test "twelve heavy drips on one spot still leave the rows in order" (spot: Spot, time: Across) {
  water = Water.at(time, List.filled(12, Drip { spot, falls_at: 0, weight: :heavy }), 1.0)
  line = Sightline.through(water, middle_of(spot.column))
  for row in 1..row_count { expect line.height_of(row - 1) < line.height_of(row) }
}
