// Selecting, and letting go.
import test_tabs { css, wait }
import ./pieces { link_phrase }
import ./visitor {
  copied_code, drag_through, line_slider, middle_in_pool, open_from_menu, open_page, open_phrase,
  point_at_spot, summary,
}

with test_tabs

const phrase = "Columns 1 to 8, C4 to E4: 6 tiles and 1 drip."

test "a rectangle is dragged out from any corner, and that changes nothing" {
  set_time_limit(2m)
  tab = open_page(link_phrase)
  tab.click("Select")
  for corners in [[(7, 11), (0, 7)], [(0, 7), (7, 11)], [(0, 11), (7, 7)], [(7, 7), (-3, 11)]] {
    drag_through(tab, corners)
    expect summary(tab) == phrase
    expect middle_in_pool(tab, css(".selection")) == (4.0, 9.5)
    tab.click("Let go")
    expect summary(tab) == "" and tab.count(css(".selection")) == 0
  }

  expect "/#{copied_code(tab)}" == link_phrase and tab.value(line_slider) == "1"

  // The only step was opening the link.
  tab.click("Undo")
  expect tab.is_disabled("Undo")
}

test "a click selects one spot, and Select all the whole pool from any tool" {
  tab = open_page()
  tab.click("Select all")
  expect summary(tab) == "Columns 1 to 64, F3 to E7: 514 tiles and 3 drips."
  expect tab.attribute("Select", "aria-pressed") == "true" and tab.is_disabled("Undo")
  tab.click("Let go")
  drag_through(tab, [(0, 0)])
  expect summary(tab) == "Column 1, F3: 1 tile and 0 drips."
}

test "drips are held while the switch is on, and if they land in the rectangle" {
  tab = open_phrase()
  expect tab.is_checked("With drips") and tab.count(css(".marker.chosen")) == 1
  tab.click("With drips")
  expect summary(tab) == "Columns 1 to 8, C4 to E4: 6 tiles and 0 drips."
  expect tab.count(css(".marker")) == 1 and tab.count(css(".marker.chosen")) == 0
  tab.click("With drips")
  expect summary(tab) == phrase

  // The drip falls in these columns, but lands beyond them.
  drag_through(tab, [(4, 20), (0, 7)])
  expect summary(tab) == "Columns 1 to 5, C4 to C♯5: 4 tiles and 0 drips."
}

test "another tool, Undo, Redo and any other change to tiles or drips let a selection go" {
  set_time_limit(3m)
  tab = open_page(link_phrase)
  for control in [
    "Erase",
    "Glaze: jade",
    "Drip 1",
    "Lay 21 suggested tiles",
    "Undo",
    "Redo",
    "Heavy",
  ] {
    tab.click("Select all")
    expect summary(tab) != ""
    tab.click(control)
    expect summary(tab) == ""
  }
}

test "opening a piece lets a selection go, even the same one, but declining to doesn't" {
  set_time_limit(2m)
  tab = open_phrase()
  open_from_menu(tab, "Empty pool")
  tab.click("Cancel")
  expect summary(tab) == phrase
  tab.visit(link_phrase)
  expect summary(tab) == ""
}

test "a selection is still held after what changes no tile or drip" {
  set_time_limit(2m)
  tab = open_phrase()
  for control in ["Select", "Medium", "Still water", "Next column", "Play", "Pause"] {
    tab.click(control)
  }

  tab.type("Speed", "12")
  tab.focus("Play")
  expect summary(tab) == phrase
}

test "another tab lets a selection go by changing a tile or a drip, but not the speed" {
  set_time_limit(3m)
  first = open_phrase()
  second = open_page()
  second.click("Select all")
  second.type("Speed", "12")
  second.click("Tile")
  expect first.value("Speed") == "12" and summary(first) == phrase
  drag_through(second, [(40, 40)])
  expect summary(first) == ""
  first.click("Select all")
  second.click("Heavy")
  expect summary(first) == ""
}

test "a rectangle stops following the pointer once another tool is chosen" {
  tab = open_page(link_phrase)
  tab.click("Select")
  point_at_spot(tab, 7, 11)
  tab.pointer_down()
  tab.press("e")
  point_at_spot(tab, 0, 7)
  tab.pointer_up()
  wait(500ms)
  expect summary(tab) == "" and "/#{copied_code(tab)}" == link_phrase
}
