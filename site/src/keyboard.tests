// Shortcuts, and the help.
import test_tabs { css }
import ./visitor { brightness_of, drag_through, line_slider, open_page, point_at_spot }

with test_tabs

test "keys choose the tool and the loudness, undo, still the water and rewind" {
  tab = open_page()
  tab.press("h")
  tab.press("2")
  drag_through(tab, [(1, 10), (3, 11)])
  expect brightness_of(tab, 3, 10) == 2
  tab.press("ctrl+z")
  expect brightness_of(tab, 3, 10) == 0
  tab.press("ctrl+shift+z")
  expect brightness_of(tab, 3, 10) == 2
  tab.press("s")
  tab.press("0")
  expect tab.is_checked("Still water") and tab.value(line_slider) == "1"
}

test "Space plays after a click, but presses a button that was reached with Tab" {
  tab = open_page()
  tab.click("Tile")
  tab.press("space")
  expect tab.is_visible("Pause")
  tab.press("tab")
  tab.press("space")
  expect tab.is_visible("Pause") and tab.attribute("Hold", "aria-pressed") == "true"
  tab.press_in(css(".pool"), "space")
  expect tab.is_visible("Play")
}

test "keys that are meant for a menu aren't shortcuts" {
  tab = open_page()
  tab.click("Open")
  tab.press("e")
  expect tab.attribute("Tile", "aria-pressed") == "true"
  tab.press("escape")
  tab.click("Open")
  tab.press("end")
  tab.press("space")
  expect tab.is_visible("Play") and tab.count(css(".drop")) == 0
}

test "changing the tool in the middle of a stroke ends the stroke" {
  tab = open_page()
  point_at_spot(tab, 1, 10)
  tab.pointer_down()
  tab.press("d")
  point_at_spot(tab, 5, 10)
  tab.pointer_up()
  tab.press("ctrl+z")
  expect tab.is_disabled("Undo") and tab.count(css(".drop")) == 3
}

test "the help opens and closes" {
  tab = open_page()
  tab.press("?")
  expect tab.is_visible("Send ripples")
  tab.press("escape")
  expect not tab.is_visible("Send ripples")
  tab.click("Help")
  tab.click("Close")
  expect not tab.is_visible("Send ripples")
}
