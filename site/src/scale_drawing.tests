// Drawing while a scale is chosen. C4 is row 7, and C5 is row 19.
import test_tabs { BrowserTab, css }
import ./pieces { link_sharp }
import ./visitor {
  choose_scale, drag_through, notes_of, open_from_menu, open_page, point_at_spot, saved_code,
  summary, tiles_saved,
}

with test_tabs

fn open_empty(key: Str, mode: Str) -> BrowserTab {
  tab = open_page()
  open_from_menu(tab, "Empty pool")
  choose_scale(tab, key, mode)
  tab
}

fn place(tab: BrowserTab) -> Text { tab.texts(css(".place")).join("") }

test "a click lays its tile on the nearest row of the scale, which the cursor shows" {
  set_time_limit(2m)
  tab = open_empty("C", "Major")
  for spot in [(0, 8), (1, 11), (2, 13), (3, 17)] { drag_through(tab, [spot]) }
  expect tiles_saved(tab) == ["1: C4", "2: E4", "3: F4", "4: A4"]
  expect notes_of(tab) == ["C4 in column 1", "E4 in column 2", "F4 in column 3", "A4 in column 4"]
  point_at_spot(tab, 9, 8)
  expect place(tab) == "Column 10 · C4 · 262 Hz"
  expect tab.attribute(css(".cursor"), "transform") == "translate(0 40)"

  // The pointer hasn't moved, but Erase reaches its row.
  for (key, row) in [
    ("e", "C♯4 · 277"), ("h", "C4 · 262"), ("d", "C♯4 · 277"), ("v", "C♯4 · 277"),
  ] {
    tab.press(key)
    expect place(tab) == "Column 10 · {row} Hz"
  }
}

test "a quick stroke lays each row of the scale that it crosses, as one step" {
  set_time_limit(2m)
  tab = open_empty("C", "Pentatonic")
  drag_through(tab, [(4, 7), (4, 19)])
  expect tiles_saved(tab) == ["5: C4 D4 E4 G4 A4 C5"]
  tab.click("Undo")
  expect tiles_saved(tab).is_empty()

  // Each column goes by where the hand was, even though the stroke began outside the scale.
  drag_through(tab, [(0, 12), (2, 14), (6, 18)])
  expect tiles_saved(tab) == ["1: E4", "2: G4", "3: G4", "4: G4", "5: A4", "6: A4", "7: C5"]
}

test "Hold keeps to the row of the scale that's nearest to where it began" {
  set_time_limit(2m)
  (row, name) = each((13, "G4"), (12, "E4"))
  tab = open_empty("C", "Pentatonic")
  tab.click("Hold")
  drag_through(tab, [(8, row), (15, 19)])
  expect tiles_saved(tab) == List.filled_by(8, i => "{i + 9}: {name}")
  expect place(tab).starts_with("Column 16 · {name} ·")
}

test "a tile stays in the pool at its walls, and Any note takes no notice of the key" {
  set_time_limit(2m)
  (key, mode, row, name) = each(
    ("G", "Major", 0, "F♯3"),
    ("C", "Minor", 47, "E♭7"),
    ("A", "Minor", 15, "G4"),
    ("D", "Any note", 15, "A♭4"),
  )
  tab = open_empty(key, mode)
  drag_through(tab, [(0, row)])
  expect tiles_saved(tab) == ["1: {name}"]
}

test "Erase, Drip and Select reach a row outside the scale, and Tile leaves its old tiles alone" {
  set_time_limit(2m)
  tab = open_page(link_sharp)
  choose_scale(tab, "C", "Major")
  tab.click("Erase")
  drag_through(tab, [(0, 8)])
  expect tiles_saved(tab) == ["2: C♯4", "3: C♯4"]
  tab.click("Drip")
  drag_through(tab, [(19, 8)])
  expect saved_code(tab) == "1.8.z513e2z2557.19-8-15-medium"
  tab.click("Select")
  drag_through(tab, [(0, 8), (3, 10)])
  expect summary(tab) == "Columns 1 to 4, C♯4 to E♭4: 2 tiles and 0 drips."
  tab.click("Tile")
  drag_through(tab, [(1, 8)])
  expect tiles_saved(tab) == ["2: C4 C♯4", "3: C♯4"]
}

// Presses a key, and gives the row that the caption then names.
fn row_after(tab: BrowserTab, key: Str) -> Text {
  tab.press(key)
  place(tab).split_text(" · ").list()[1]
}

test "by keys alone, the cursor goes from one row of the scale to the next" {
  set_time_limit(2m)
  tab = open_page("/#2.8..z3072")
  for key in ["c", "p", "enter", "v", "t"] { tab.press(key) }

  // The middle of the pool is F5, so the cursor starts from E5.
  expect List.filled_by(5, _ => row_after(tab, "down")) == ["D5", "C5", "A4", "G4", "E4"]
  tab.press("e")
  expect row_after(tab, "up") == "F4" and row_after(tab, "t") == "E4"
  expect row_after(tab, "up") == "G4"
  tab.press("enter")
  expect tiles_saved(tab) == ["33: G4"]
  expect row_after(tab, "shift+right") == "G4" and row_after(tab, "shift+down") == "E4"
  expect tiles_saved(tab) == ["33: G4", "34: E4 G4"]
  for _ in 0..14 { tab.press("up") }
  expect row_after(tab, "up") == "E7" and row_after(tab, "up") == "E7"

  // The bottom row, F3, isn't in the scale.
  tab.press("h")
  for _ in 0..18 { tab.press("down") }
  expect row_after(tab, "down") == "G3" and row_after(tab, "down") == "G3"
}

test "opening a scale's menu in the middle of a stroke ends the stroke" {
  tab = open_page("/#2.8..z3072")
  point_at_spot(tab, 0, 8)
  tab.pointer_down()
  for key in ["c", "p", "enter"] { tab.press(key) }
  point_at_spot(tab, 3, 8)
  tab.pointer_up()
  expect tiles_saved(tab) == ["1: C♯4"]
}
