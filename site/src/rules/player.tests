import ./builders { mosaic_where, piece_of }
import ./ear { hertz_heard, rows_heard }
import ./mosaic { Spot }
import ./pitch { frequency }
import ./water { Drip, middle_of }

const rate = 8000.0

// A piece whose columns last a quarter of a second.
fn slow_piece(spots: [(Int, Int)]) -> Piece {
  piece_of(mosaic_where((column, row) => spots.has((column, row))), speed: 4)
}

fn player_of(piece: Piece, cue: Cue) -> Player {
  var player = Player(rate)
  player.load(piece)
  player.follow(cue)
  player
}

fn Player.next(edit self, count: Size) -> List<F32> {
  var samples = List.filled(count, F32(0.0))
  for start in 0..count by 128 { @fill(edit samples[start..min(start + 128, count)]) }
  samples
}

// The rows in the next quarter second, once the last column's have faded.
fn Player.next_rows(edit self) -> List<Int> { rows_heard(@next(2000)[130..], rate) }

test "with still water each column sounds exactly its lit rows, and the last leads to the first" {
  piece = slow_piece([(63, 20), (0, 16), (0, 47), (2, 28), (2, 29)])
  var player = player_of(piece, Cue { motion: :scanning, place: 63.0 * 256.0 })
  expect player.next_rows() == [20]
  expect player.next_rows() == [16, 47]
  expect player.next_rows().is_empty()
  expect player.next_rows() == [28, 29]
}

test "a held line stays on its column, and a silent one makes no sound" {
  var player = player_of(slow_piece([(1, 20), (2, 30)]), Cue { motion: :holding, place: 500.0 })
  expect player.next_rows() == [20] and player.next_rows() == [20]
  player.follow(Cue { motion: :silent, place: 500.0 })
  expect player.next(2000)[130..].all(sample => sample == 0.0)
}

test "a ripple bends the samples to the pitch at which the tile is seen, unless the water is stilled" {
  var piece = slow_piece([(32, 20)])
  piece.add_drip(Drip { spot: Spot { column: 32, row: 30 }, falls_at: 23, weight: :heavy })
  time = middle_of(32)
  seen = tones_at(time, piece.mosaic, Water.at(time, piece.drips, 1.0))[20] else panic("it's lit")
  expect seen.pitch() > 20.4

  var player = player_of(piece, Cue { motion: :holding, place: F64(time) })
  expect hertz_heard(player.next(4000), rate).is_near(frequency(seen.pitch()), 0.2)
  player.follow(Cue { motion: :holding, place: F64(time), swell: 0.0 })
  expect hertz_heard(player.next(4000)[130..], rate).is_near(554.37, 0.2)
}

test "a cue that's a little off is ignored, even across the end, but a jump is followed" {
  var player = player_of(slow_piece([]), Cue { motion: :scanning, place: 10.0 })
  player.follow(Cue { motion: :scanning, place: F64(pool_width) - 10.0 })
  expect player.cue.place == 10.0
  player.follow(Cue { motion: :scanning, place: 266.0 })
  expect player.cue.place == 266.0
}

test "a jump of one column is followed at any speed" (speed: Speed) {
  var piece = Piece()
  piece.speed = speed
  var player = player_of(piece, Cue { motion: :scanning, place: 10.0 })
  player.follow(Cue { motion: :scanning, place: 266.0 })
  expect player.cue.place == 266.0
}

test "a tone fades in over 8 ms, and out over as many" {
  var player = player_of(slow_piece([(0, 47)]), Cue { motion: :holding })
  rising = player.next(128)
  player.follow(Cue { motion: :silent })
  falling = player.next(128)
  expect rising[..32].all(it => it.abs() < 0.125) and rising[56..64].any(it => it.abs() > 0.2)
  expect falling[56..64].any(it => it != 0.0) and falling[64..].all(it => it == 0.0)
}

test "the samples are the same however they're asked for" (counts: List<u8>) {
  var piece = slow_piece([(0, 20), (1, 30), (1, 31)])
  piece.add_drip(Drip { spot: Spot { column: 1, row: 25 }, falls_at: 60, weight: :heavy })
  var in_parts = player_of(piece, Cue { motion: :scanning, place: 200.0 })
  var at_once = copy in_parts
  var samples = List<F32>()
  for count in counts { samples.append(in_parts.next(count)) }

  var whole = List.filled(samples.size, F32(0.0))
  at_once.fill(edit whole)
  expect samples == whole
}
