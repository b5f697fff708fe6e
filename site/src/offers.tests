// Offered tiles. The first note of the opening piece is F3, on rows 0, 12 and 19 of six columns.
import test_tabs { BrowserTab, css, wait }
import ./visitor {
  brightness_of, brightness_seen, choose_scale, drag_through, notes_of, open_page, pitches_on_line,
  saved_code, tiles_saved,
}

with test_tabs

fn open_first_note() -> BrowserTab {
  tab = open_page()
  tab.click("F3 in columns 1 to 6")
  wait(500ms)
  tab
}

fn is_outlined(tab: BrowserTab, column: Int, row: Int) -> Bool {
  brightness_of(tab, column, row) == 0
    and brightness_seen(tab, F64(column) + 0.16, F64(row) + 0.5) > 0
}

test "offered tiles are outlined but silent, until they're laid" {
  tab = open_first_note()
  tab.click("Column")
  expect [23, 24, 28, 31, 34, 36].map(row => is_outlined(tab, 0, row))
    == [false, true, true, true, true, true]
  expect not is_outlined(tab, 1, 24) and tab.count(css(".ladder .offered")) == 5
  expect tab.texts(css(".rung:has(.offered)")) == ["4", "5", "6", "7", "8"]
  expect pitches_on_line(tab) == [0.0, 12.0, 19.0]

  tab.click("Lay 5 suggested tiles")
  expect pitches_on_line(tab) == [0.0, 12.0, 19.0, 24.0, 28.0, 31.0, 34.0, 36.0]
  expect [24, 28, 31, 34, 36].map(row => brightness_of(tab, 0, row)) == [3, 3, 2, 2, 2]
  expect tab.is_disabled("Nothing more to add") and brightness_of(tab, 1, 24) == 0
}

test "a whole note's offer goes round the tiles that are there, and is one step to undo" {
  tab = open_first_note()

  // That's five tiles in each of six columns, less the four on row 31 that the minnow covers.
  tab.click("Lay 26 suggested tiles")
  expect [0, 1, 2, 5].map(column => brightness_of(tab, column, 31)) == [2, 2, 1, 3]
  expect brightness_of(tab, 5, 24) == 3 and brightness_of(tab, 6, 24) == 0
  tab.click("Undo")
  expect tab.is_visible("Lay 26 suggested tiles") and tab.is_disabled("Undo")
}

test "a vowel is offered its own rows, and the preview can be turned off" {
  tab = open_first_note()
  tab.click("Ee")

  // The 14th harmonic of F3 is at 2445 Hz, by the vowel's second formant.
  expect is_outlined(tab, 0, 46) and not is_outlined(tab, 0, 31)
  tab.click("Preview")
  expect not is_outlined(tab, 0, 46)
}

test "a column with no note is offered nothing, though the rest of the pool still is" {
  tab = open_first_note()
  tab.click("Erase")
  drag_through(tab, [(0, 0), (0, 19)])
  expect tab.is_disabled("No note to add to")
  tab.click("Every note")
  expect is_outlined(tab, 63, 24) and not is_outlined(tab, 0, 24)
  tab.click(css(".accept"))
  expect brightness_of(tab, 63, 24) == 3 and brightness_of(tab, 0, 24) == 0
}

// The letter of each spot in the saved piece, along each row from the bottom. A bare one is "z".
fn spots_saved(tab: BrowserTab) -> List<u8> {
  [_, _, tiles, _] = saved_code(tab).split('.').list() else panic("no piece is saved")

  var spots = List<u8>(), at = 0
  while at < tiles.size {
    end = tiles.bytes.skip(at + 1, ascii_set("0123456789"))
    spots.grow_by(tiles[at + 1..end].to_int() else 1, tiles[at])
    at = end
  }

  spots
}

test "the button lays as many tiles as it says, and just where they were outlined" {
  set_time_limit(2m)
  (scope, style) = each(("Column", "Ah"), ("Whole note", "Oo"), ("Every note", "Eh"))

  // A3 is in columns 1 and 2, and C4 in column 3. Column 2 has a dim tile on A3's third harmonic.
  tab = open_page("/#1.8.z256e2z192ez1022az1598.")
  tab.click("A3 in columns 1 to 2")
  tab.click(scope)
  tab.click(style)
  wait(500ms)
  var outlined = List<Int>()
  for row in 0..48 {
    for column in 0..4 {
      if is_outlined(tab, column, row) { outlined.push(row * 64 + column) }
    }
  }

  before = spots_saved(tab)
  tab.click("Lay {outlined.size} suggested tiles")
  after = spots_saved(tab)
  expect List.filled_by(64 * 48, i => i).filter(i => after[i] != before[i]) == outlined
  expect outlined.all(i => before[i] == 'z')
  expect outlined.map(i => i % 64).max() == match scope {
    "Column" => 0
    "Whole note" => 1
    else => 2
  }
}

test "while a scale is chosen, only the overtones that are in it are outlined, counted and laid" {
  set_time_limit(2m)

  // A3 is in column 1. Its fifth harmonic is C♯6, on row 32.
  tab = open_page("/#2.8..z256ez2815")
  tab.click("A3 in column 1")
  wait(500ms)
  expect is_outlined(tab, 0, 32) and tab.is_visible("Lay 7 suggested tiles")
  choose_scale(tab, "C", "Major")
  expect [28, 31, 32, 33].map(row => is_outlined(tab, 0, row)) == [true, false, false, false]
  expect tab.texts(css(".rung:has(.offered)")) == ["2", "3", "4", "6", "7", "8"]
  tab.click("Lay 6 suggested tiles")
  expect tiles_saved(tab) == ["1: A3 A4 E5 A5 E6 G6 A6"] and notes_of(tab) == ["A3 in column 1"]
  expect tab.is_disabled("Nothing more in this scale")

  choose_scale(tab, "A", "Major")
  tab.click("Lay 1 suggested tile")
  expect tiles_saved(tab) == ["1: A3 A4 E5 A5 C♯6 E6 G6 A6"]
  expect tab.is_disabled("Nothing more to add")
}
