import ./ear { amplitude_at, hertz_heard, rows_heard }
import ./mosaic { Brightness }
import ./water { middle_of }

const rate = 8000.0

fn flat_tones(lit: [(Int, Brightness)]) -> List<Tone?> {
  var tones = List<Tone?>.filled(row_count, none)
  for (row, brightness) in lit { tones[row] = Tone { height: middle_of(row), brightness } }
  tones
}

// A second of some tones, once they've faded in.
fn steady(tones: [Tone?]) -> List<F32> {
  var synth = Synth(rate), samples = List.filled(8000, F32(0.0))
  synth.render(tones, edit samples[..80])
  for start in 0..8000 by 80 { synth.render(tones, edit samples[start..start + 80]) }
  samples
}

test "only the lit rows are heard, each as loud as its brightness says" {
  samples = steady(flat_tones([(4, 5), (16, 3), (17, 1), (47, 4)]))
  expect rows_heard(samples, rate) == [4, 16, 17, 47]
  expect amplitude_at(samples, 220.0, rate).is_near(0.25, 0.001)
  expect amplitude_at(samples, 440.0, rate).is_near(0.0625, 0.001)
  expect amplitude_at(samples, 466.16, rate).is_near(0.0075, 0.001)
}

test "a tone that's seen half a row up is a quarter tone sharp" {
  var tones = flat_tones([])
  tones[16] = Tone { height: middle_of(16) + 128, brightness: 5 }
  expect hertz_heard(steady(tones), rate).is_near(452.89, 0.05)
}

test "a whole column of the brightest tiles doesn't clip" {
  samples = steady(flat_tones(List.filled_by(row_count, row => (row, Brightness(5)))))
  expect samples.all(sample => sample.abs() <= 1.0) and samples.any(sample => sample > 0.2)
}

test "a tone starts and stops without a click, and leaves silence" {
  var synth = Synth(rate), samples = List.filled(240, F32(0.0))
  synth.render(flat_tones([(0, 5)]), edit samples[..80])
  synth.render(flat_tones([]), edit samples[80..160])
  synth.render(flat_tones([]), edit samples[160..])

  // A steady tone of this pitch and loudness moves by up to 0.0343 a sample.
  for i in 1..240 { expect (samples[i] - samples[i - 1]).abs() < 0.035 }
  expect samples.any(sample => sample > 0.1) and samples[160..].all(sample => sample == 0.0)
}

// The amplitudes are written out here, so that they don't come from the code.
test "any column's samples have each lit row at its amplitude, and no other" (
  lit: List<(Row, Brightness)>,
) {
  set_time_limit(2m)
  var wanted = List.filled(row_count, 0.0)
  for (row, brightness) in lit {
    wanted[row] = [0.0075, 0.025, 0.0625, 0.125, 0.25][brightness - 1]
  }

  crowding = max(wanted.sum(), 1.0)

  samples = steady(flat_tones(lit.map(((row, brightness)) => (Int(row), brightness))))
  expect samples.all(sample => sample.abs() <= 1.0)
  for row, amplitude in wanted {
    heard = amplitude_at(samples, 174.614 * (2.0).pow(F64(row) / 12.0), rate)
    least = if crowding > 1.0 { 0.95 * amplitude / crowding } else { amplitude }
    expect least - 0.0002 < heard < amplitude / crowding + 0.0002
  }
}

test "a crowded column doesn't clip as it glides into another" (from: Brightness, to: Brightness) {
  var synth = Synth(rate), samples = List.filled(80, F32(0.0))
  for block in 0..100 {
    half = block % 2 * 24
    level = if block % 2 == 0 { from } else { to }
    synth.render(flat_tones(List.filled_by(24, i => (half + i, level))), edit samples)
    expect samples.all(sample => sample.abs() <= 1.0)
  }
}
