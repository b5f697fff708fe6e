// Moving a selection. In a code, each row has 64 spots, and C4 is row 7.
import test_tabs { css, wait }
import ./pieces { code_a, code_phrase, link_a, link_over_a3, link_phrase }
import ./visitor {
  brightness_of, click_times, drag_through, line_slider, middle_in_pool, notes_of, open_and_select,
  open_page, open_phrase, pitches_on_line, point_at_spot, row_seen, save_elsewhere, saved_code,
  summary,
}

with test_tabs

const moved_tiles = "z912e3z257h3z1897"

test "a drag moves and transposes a phrase with its drip, as one step" {
  tab = open_phrase()
  drag_through(tab, [(3, 9), (40, 30), (19, 16)])
  expect saved_code(tab) == "1.8.{moved_tiles}.21-18-17-medium"
  expect notes_of(tab) == ["G4 in columns 17 to 19", "B4 in columns 21 to 23"]
  expect tab.texts(css(".schedule")) == ["Lands on B4 in column 22, as the line reaches column 18."]
  expect row_seen(tab, 14, 15, 20) == [0, 5, 5, 5, 0] and brightness_of(tab, 0, 7) == 0
  expect summary(tab) == "Columns 17 to 24, G4 to B4: 6 tiles and 1 drip."
  expect middle_in_pool(tab, css(".selection")) == (20.0, 16.5) and tab.value(line_slider) == "1"
  tab.click("Undo")
  expect saved_code(tab) == code_phrase and summary(tab) == ""
}

test "the same drags give the same tiles under heavy ripples, during play" {
  set_time_limit(2m)
  tab = open_page(link_phrase)
  tab.click("Heavy")
  tab.click("Select")
  tab.type(line_slider, "3")
  tab.click("Play")
  drag_through(tab, [(7, 11), (0, 7)])
  drag_through(tab, [(3, 9), (19, 16)])
  expect saved_code(tab) == "1.8.{moved_tiles}.21-18-17-heavy" and tab.is_visible("Pause")
}

test "covered tiles come back, and bare spots cover nothing" {
  tab = open_and_select(link_over_a3, (0, 7), (7, 7))
  click_times(tab, "Down a row", 3)
  expect saved_code(tab) == "1.8.z256h3e61z2752."
  tab.click("Down a row")
  expect saved_code(tab) == "1.8.z192h3z61e64z2752."
  tab.click("Undo")
  expect saved_code(tab) == "1.8.z256h3e61z2752."
}

test "overtones that go past the top are left out, until they come back or the page is reloaded" {
  set_time_limit(2m)
  tab = open_page(link_a)
  tab.click("Lay 448 suggested tiles")
  full = saved_code(tab)
  tab.click("Select all")
  tab.click("Up an octave")
  expect summary(tab)
    == "Columns 1 to 64, F4 to E7: 512 tiles and 0 drips. 128 tiles are past the wall."
  expect notes_of(tab) == ["A4 in columns 1 to 64"]
  wait(500ms)
  expect pitches_on_line(tab) == [16.0, 28.0, 35.0, 40.0, 44.0, 47.0]
  tab.click("Down an octave")
  expect saved_code(tab) == full
  tab.click("Up an octave")
  tab.reload()
  expect summary(tab) == ""
  tab.click("Select all")
  expect summary(tab) == "Columns 1 to 64, F3 to E7: 384 tiles and 0 drips."
}

test "a drip's fall goes round the loop, and the drip comes back from past the wall" {
  set_time_limit(2m)
  tab = open_and_select(link_phrase, (4, 11), (7, 11))
  click_times(tab, "Left a column", 3)
  expect saved_code(tab) == "1.8.z448e3z254h3z2364.2-11-62-medium"
  click_times(tab, "Left a column", 3)
  expect saved_code(tab) == "1.8.z448e3z253hz2367."
  expect summary(tab)
    == "Columns 1 to 2, E4: 3 tiles and 1 drip. 2 tiles and 1 drip are past the wall."
  click_times(tab, "Right a column", 6)
  expect saved_code(tab) == code_phrase
}

test "a drag stops with some of the rectangle in the pool, and a step beyond that does nothing" {
  set_time_limit(2m)
  tab = open_phrase()
  drag_through(tab, [(0, 7), (-10, 7)])
  at_wall = "Column 1, C4 to E4: 6 tiles and 1 drip. 6 tiles and 1 drip are past the wall."
  expect summary(tab) == at_wall
  tab.click("Left a column")
  tab.click("Down an octave")
  expect summary(tab) == at_wall
  tab.click("Undo")
  expect saved_code(tab) == code_phrase
}

test "a drag that ends where it began isn't a step, and a move keeps a new speed" {
  tab = open_phrase()
  drag_through(tab, [(3, 9), (-4, 2), (3, 9)])
  tab.type("Speed", "12")
  tab.click("Up a row")
  expect saved_code(tab) == "1.12.z512e3z257h3z2297.5-12-1-medium"
  click_times(tab, "Undo", 3)
  expect tab.is_disabled("Undo")
}

test "changing the switch selects what's now in the rectangle, and what was covered stays gone" {
  tab = open_and_select(link_over_a3, (0, 7), (7, 7))
  drag_through(tab, [(1, 7), (1, 4)])
  tab.click("With drips")
  expect summary(tab) == "Columns 1 to 8, A3: 8 tiles and 0 drips."
  tab.click("Down a row")
  expect saved_code(tab) == "1.8.z192h3e5z64e56z2752."
}

test "a drag ends when Undo or another tab lets the selection go" {
  set_time_limit(2m)
  tab = open_phrase()
  is_undone = each(true, false)
  point_at_spot(tab, 3, 9)
  tab.pointer_down()
  point_at_spot(tab, 13, 9)
  if is_undone { tab.press("ctrl+z") } else { save_elsewhere(tab, code_a) }
  point_at_spot(tab, 23, 9)
  tab.pointer_up()
  expect summary(tab) == "" and saved_code(tab) == if is_undone { code_phrase } else { code_a }
}
