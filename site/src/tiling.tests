// Laying and lifting tiles. Rows 10 and 11 of the piece that the page opens with are bare.
import test_tabs { css, wait }
import ./pieces { link_a }
import ./visitor {
  brightness_of, click_times, drag_through, open_page, pitches_on_line, pixel_of, point_at_spot,
  row_seen, saved_code,
}

with test_tabs

test "a quick drag lays an unbroken stroke, which Undo and Redo treat as one step" {
  tab = open_page()
  expect tab.is_disabled("Undo") and tab.is_disabled("Redo")
  tab.click("Loudness 3")
  drag_through(tab, [(40, 10), (42, 10), (45, 10)])
  expect row_seen(tab, 10, 39, 47) == [0, 3, 3, 3, 3, 3, 3, 0]
  expect pitches_on_line(tab)[..3] == [0.0, 10.0, 12.0]
  tab.click("Undo")
  expect row_seen(tab, 10, 40, 46).sum() == 0 and tab.is_disabled("Undo")
  tab.click("Redo")
  expect row_seen(tab, 10, 40, 46).sum() == 18
}

test "Hold keeps to the row that it began on" {
  tab = open_page()
  tab.click("Hold")
  drag_through(tab, [(1, 10), (3, 11), (4, 8)])
  expect row_seen(tab, 10, 0, 6) == [0, 5, 5, 5, 5, 0]
  expect brightness_of(tab, 3, 11) == 0 and brightness_of(tab, 4, 8) == 0
}

test "Erase lifts tiles, erasing nothing isn't a step, and choosing a glaze lays tiles again" {
  tab = open_page()
  tab.click("Erase")
  drag_through(tab, [(1, 10), (3, 10)])
  expect tab.is_disabled("Undo")
  drag_through(tab, [(1, 0), (3, 0)])
  expect row_seen(tab, 0, 0, 5) == [5, 0, 0, 0, 5]
  tab.click("Glaze: lilac")
  drag_through(tab, [(2, 0)])
  (x, y) = pixel_of(tab, 2.5, 0.5)
  color = tab.color_at(css("canvas"), x, y)
  expect color.b > color.r > color.g > 150
}

test "a stroke that leaves the pool stops at its wall, and the pointer then draws no more" {
  tab = open_page()
  drag_through(tab, [(61, 10), (70, 10)])
  point_at_spot(tab, 58, 10)
  expect row_seen(tab, 10, 58, 64) == [0, 0, 0, 5, 5, 5]
  expect tab.texts(css(".place")) == ["Column 59 · E♭4 · 311 Hz"]
}

test "a second finger doesn't draw, and a touch that's interrupted is kept as one step" {
  set_time_limit(2m)
  tab = open_page()
  tab.click("Still water")
  wait(500ms)
  (left, y) = pixel_of(tab, 1.5, 10.5)
  (right, _) = pixel_of(tab, 3.5, 10.5)
  (far, _) = pixel_of(tab, 6.5, 10.5)
  tab.finger_down(css(".pool"), left, y)
  tab.finger_down(css(".pool"), far, y, finger: 2)
  tab.finger_move(css(".pool"), right, y)
  tab.cancel_touch()
  expect row_seen(tab, 10, 0, 8) == [0, 5, 5, 5, 0, 0, 0, 0]
  tab.click("Undo")
  expect tab.is_disabled("Undo")
}

test "tiles that are laid under moving ripples lie straight" {
  set_time_limit(2m)
  tab = open_page()
  tab.click("Play")
  drag_through(tab, [(38, 10), (47, 10)])
  tab.click("Pause")
  tab.click("Still water")
  wait(500ms)
  expect row_seen(tab, 10, 37, 49) == [0] + List.filled(10, 5) + [0]
}

test "the arrow keys and Enter lay tiles too" {
  tab = open_page()
  tab.press_in(css(".pool"), "up")
  tab.press("enter")
  tab.press("right")
  tab.press("right")
  tab.press("shift+right")
  wait(500ms)
  expect row_seen(tab, 25, 31, 37) == [0, 5, 0, 5, 5, 0]
}

test "a press that opens the browser's menu lays nothing" {
  tab = open_page()
  point_at_spot(tab, 1, 10)
  tab.right_click(css(".pool"))
  tab.key_down("ctrl")
  drag_through(tab, [(1, 10), (3, 10)])
  expect tab.is_disabled("Undo")
}

test "a stroke ends when the focus leaves the pool, as its release may never come" {
  tab = open_page()
  point_at_spot(tab, 1, 10)
  tab.pointer_down()
  tab.focus("Play")
  point_at_spot(tab, 3, 10)
  wait(500ms)
  expect row_seen(tab, 10, 1, 4) == [5, 0, 0] and tab.is_enabled("Undo")
}

test "Undo goes back 200 steps, so a tile that was laid before those stays" {
  set_time_limit(5m)
  tab = open_page(link_a)
  tab.reload()
  drag_through(tab, [(50, 45)])
  for step in 0..200 {
    tab.type("Speed", "{9 + step % 2}")
    tab.press("enter")
  }

  click_times(tab, "Undo", 199)
  expect tab.value("Speed") == "9"
  tab.click("Undo")
  expect tab.is_disabled("Undo") and tab.value("Speed") == "8"
  expect saved_code(tab) == "1.8.z256e64z2610ez141."
}
