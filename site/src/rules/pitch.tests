expect name_of(0) == "F3" and name_of(16) == "A4" and name_of(47) == "E7"
expect name_of(6) == "B3" and name_of(7) == "C4" and name_of(-12) == "F2"

expect List.filled_by(12, i => name_of(7 + i)).join(" ")
  == "C4 C♯4 D4 E♭4 E4 F4 F♯4 G4 A♭4 A4 B♭4 B4"

expect frequency(16.0) == 440.0 and frequency(4.0) == 220.0
expect frequency(7.0).is_near(261.626, 0.001)

test "a harmonic's row is also the nearest in hertz" {
  note = each(lowest_note..row_count)
  harmonic = each(1..=highest_harmonic)
  wanted = frequency(F64(note)) * F64(harmonic)
  var nearest = -20
  for row in -20..120 {
    if (frequency(F64(row)) - wanted).abs() < (frequency(F64(nearest)) - wanted).abs() {
      nearest = row
    }
  }

  expect row_of(note, harmonic) == Row.of(nearest)
}
