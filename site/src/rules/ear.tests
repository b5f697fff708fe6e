// Helpers for tests that listen to samples. They share no code with the synthesizer.
import math { tau }

// The amplitude of one frequency in some samples, through a Hann window.
pub fn amplitude_at(samples: [F32], hertz: F64, sample_rate: F64) -> F64 {
  var real = 0.0, imaginary = 0.0
  size = F64(samples.size)
  for i, sample in samples {
    windowed = F64(sample) * (1.0 - (tau * F64(i) / size).cos())
    angle = tau * hertz * F64(i) / sample_rate
    real += windowed * angle.cos()
    imaginary += windowed * angle.sin()
  }

  2.0 * real.hypot(imaginary) / size
}

// The rows whose frequencies are at least a third as loud as the dimmest tile.
pub fn rows_heard(samples: [F32], sample_rate: F64) -> List<Int> {
  List.filled_by(48, row => row).filter(row => {
    amplitude_at(samples, 174.614 * (2.0).pow(F64(row) / 12.0), sample_rate) > 0.0025
  })
}

// The frequency of a lone tone, from the time between its first and last rise through zero.
pub fn hertz_heard(samples: [F32], sample_rate: F64) -> F64 {
  var rises = List<F64>()
  for i in 1..samples.size {
    (before, after) = (F64(samples[i - 1]), F64(samples[i]))
    if before < 0.0 <= after { rises.push(F64(i) - after / (after - before)) }
  }

  sample_rate * F64(rises.size - 1) / (rises[rises.size - 1] - rises[0])
}

// The samples in a recording, which has a header of 44 bytes.
pub fn samples_of(wav: [u8]) -> List<F32> {
  wav[44..].chunks(2).map(pair => F32(i16.wrap(pair.le16(0) else 0)) / 32_767.0)
}

// The lowest and the highest pitch of a tone, in cents from its row.
pub data Warble { flattest: F64, sharpest: F64 }

pub fn Warble.of(cents: [F64]) -> Warble {
  Warble {
    flattest: cents.min() else panic("nothing was heard"),
    sharpest: cents.max() else panic("nothing was heard"),
  }
}

pub fn Warble.swing(self) -> F64 { @sharpest - @flattest }

// A steady tone is measured to well within a cent.
pub fn Warble.goes_both_ways(self) -> Bool { @flattest < -1.0 and @sharpest > 1.0 }

// The warble of a lone tone in part of a recording. 300 samples hold two waves of the lowest row.
pub fn warble_heard(samples: [F32], hertz: F64) -> Warble {
  Warble.of(List.filled_by(samples.size / 300, i => {
    1200.0 * (hertz_heard(samples[i * 300..(i + 1) * 300], 22_050.0) / hertz).log2()
  }))
}
