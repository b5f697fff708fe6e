import ./pitch { letters, name_of }

const rows: List<Row> = List.filled_by(row_count, row => row)

fn scale_of(key: Str, mode: Mode) -> Scale {
  Scale { mode, key: letters.find(key) else panic("no such key") }
}

fn row_named(name: Str) -> Row {
  rows.first_where(row => name_of(row) == name) else panic("{name}")
}

// The scale's notes from C4 up to B4.
fn spelled(scale: Scale) -> Text {
  rows[7..19].filter(row => scale.has(row)).map(name_of).join(" ")
}

test "each scale has the notes that a musician would name" {
  expect spelled(scale_of("C", :major)) == "C4 D4 E4 F4 G4 A4 B4"
  expect spelled(scale_of("G", :major)) == "C4 D4 E4 F♯4 G4 A4 B4"
  expect spelled(scale_of("C", :minor)) == "C4 D4 E♭4 F4 G4 A♭4 B♭4"
  expect spelled(scale_of("B", :minor)) == "C♯4 D4 E4 F♯4 G4 A4 B4"
  expect spelled(scale_of("C", :pentatonic)) == "C4 D4 E4 G4 A4"
  expect spelled(scale_of("F♯", :pentatonic)) == "C♯4 E♭4 F♯4 A♭4 B♭4"
}

test "a scale is the same in every octave, and a key higher is a row higher" {
  scale = Scale { mode: each(Mode.all), key: each(0..12) }
  higher = Scale { ..scale, key: (scale.key + 1) % 12 }
  expect rows[..36].all(row => scale.has(row) == scale.has(row + 12))
  expect rows[..47].all(row => scale.has(row) == higher.has(row + 1))
}

test "the nearest row is the lower in a tie, and is always in the pool" {
  (key, mode, drawn, laid) = each(
    ("C", Mode.major, "C♯4", "C4"),
    ("C", Mode.major, "E4", "E4"),
    ("C", Mode.pentatonic, "F4", "E4"),
    ("C", Mode.pentatonic, "F♯4", "G4"),
    ("G", Mode.major, "F3", "F♯3"),
    ("G", Mode.pentatonic, "F3", "G3"),
    ("C", Mode.minor, "E7", "E♭7"),
    ("F", Mode.pentatonic, "E7", "D7"),
    ("D", Mode.any_note, "A♭4", "A♭4"),
  )
  expect name_of(scale_of(key, mode).nearest(row_named(drawn))) == laid
}

test "the nearest and the next rows are those that a plain search finds" {
  scale = Scale { mode: each(Mode.all), key: each(0..12) }
  inside = rows.filter(row => scale.has(row))
  for row in rows {
    expect scale.nearest(row) == inside.min_by(it => ((it - row).abs(), it))
    expect scale.above(row) == inside.first_where(it => it > row)
    expect scale.below(row) == inside.last_where(it => it < row)
  }
}
