// A recording has to keep time with the picture, and bend just as far.
import ./builders { held_on, mosaic_where, piece_of }
import ./ear { hertz_heard, samples_of }
import ./mosaic { Spot }
import ./piece { Speed }
import ./pitch { frequency }
import ./sightline { tones_at }
import ./water { Drip, Water, Weight, pool_width }

const rate = F64(sample_rate)

fn row_in(column: Int) -> Int { 24 + column * 7 % 24 }

test "with still water, each 64th of a recording has its own column's row" {
  set_time_limit(2m)
  piece = piece_of(mosaic_where((column, row) => row == row_in(column)), speed: each(3, 7, 16))
  samples = samples_of(wav_of(piece, 1.0))
  for column in 0..column_count {
    // The last column's tone may go on for 16 ms, until it has been read again and faded.
    start = column * sample_rate / piece.speed + sample_rate * 16 / 1000
    end = (column + 1) * sample_rate / piece.speed
    expect hertz_heard(samples[start..end], rate).is_near(frequency(F64(row_in(column))), 0.5)
  }
}

test "all through a recording, a tone has the pitch at which it's seen" (
  spot: Spot,
  weight: Weight,
  speed: Speed,
) {
  set_time_limit(2m)
  piece = piece_of(held_on(40), [Drip { spot, falls_at: max(spot.column - 4, 0), weight }], speed)
  samples = samples_of(wav_of(piece, 1.0))

  // The line is read every 8 ms, and the tone takes until the next reading to glide there.
  step = 176
  for reading in step..column_count * sample_rate / speed - 2 * step by step {
    [from, to] = [reading - step, reading].map(sample => {
      time = sample * speed * pool_width / (column_count * sample_rate)
      tones_at(time, piece.mosaic, Water.at(time, piece.drips, 1.0))[40]?.pitch()
        else panic("a held tone has a gap")
    }) else panic("there are two")

    heard = hertz_heard(samples[reading..reading + step], rate)
    expect (12.0 * (heard / frequency((from + to) / 2.0)).log2()).abs() < 0.05
  }
}
